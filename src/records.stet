// The files that a session is recorded in.
import error
import io
import queue
import tasks
import ./csv_file { CsvFile, Unsaved }
import ./cue_log
import ./failures { failure_of }
import ./results

pub type Row = cue(Text) | result(Text)

pub type Records { list: CsvFile, results: CsvFile? }

pub fn Records.new(list: Path, results_path: Path?) -> Records {
  Records { list: cue_log.file(list), results: results_path.map(path => results.file(path)) }
}

fn Records.files(self) -> List<CsvFile> { [some(@list), @results].filter_map(file => file) }

// Fails if a file is the exercise, is the other file or has the wrong header. This may create an
// empty file, but adds nothing to either, in case the other is wrong.
pub fn Records.create_and_check(self, exercise: Path) {
  files = @files()
  for at, file in files {
    if io.is_same_file(file.path, exercise) { fail error.other("{file.option} names the exercise") }
    for earlier in files[..at] {
      file.create_if_missing()  // Two names can only be compared once their file exists.
      if io.is_same_file(file.path, earlier.path) {
        fail error.other("{file.option} names {earlier.title}")
      }
    }

    file.check_header()
  }
}

// Finds out now if a file can't be saved, and not after the learner has begun.
pub fn Records.save_headers(self) {
  for file in @files() { file.save_header() }
}

// Runs `work`, and saves each row that it passes to its argument. Each file has a task of its own,
// so a slow disk holds up neither the work nor the other file. If a save fails, `work` is canceled,
// and the other file still gets all of its rows.
pub fn Records.with_writers<E>(self, work: fn(fn(Row)) fails E) {
  (failure, lost_cues, lost_results) = new_queue().with_handle(cue_rows => {
    new_queue().with_handle(
      result_rows => tasks.race(
        () => {
          failed = failure_of(() => work(row => match row {
            :cue(text) => add_row(cue_rows, text)
            :result(text) => if @results is not none { add_row(result_rows, text) }
          }))

          queue.close(cue_rows)
          queue.close(result_rows)
          failed
        },
        () => failure_of(() => save_rows(cue_rows, @list)),
        () => failure_of(() => save_rows(result_rows, @results)),
      )
    )
  })

  // These come first, since nothing else would show that a row is missing. A full disk fails both.
  match [lost_cues, lost_results].filter_map(lost => lost) {
    [] => if take failure is some(e) { fail e }
    [lost] => fail lost
    [first, second, ..] => fail Unsaved { reason: "{first}, and {second}" }
  }
}

fn new_queue() -> queue.Queue<Text> { queue.Queue<Text>.new(Size.largest()) }

fn add_row(rows: concurrent fn(take queue.Request<Text>) -> queue.Response<Text>, take row: Text) {
  if not queue.try_put(rows, row) { panic("the queue is open, and has no limit") }
}

// The last rows come after a signal or a failure, so only the queue's closing ends this.
fn save_rows(
  rows: concurrent fn(take queue.Request<Text>) -> queue.Response<Text>,
  file: CsvFile?,
) {
  tasks.uncanceled(forever, () => {
    // Each save syncs the disk, and piped answers can come far faster than that.
    while queue.pop_many(rows, Size.largest()) is :ok(waiting) {
      (file else panic("no row is queued unless it has a file")).save(waiting)
    }
  })
}
