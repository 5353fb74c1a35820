// A CSV file that each session adds rows to, and that a person opens in a spreadsheet.
import cores
import csv
import io
import queue
import tasks

// How long another program may keep the file locked.
const lock_wait = 10s

pub fn row(cells: [Text]) -> Text {
  var writer = csv.Writer.for_people(',', line_ending: :lf)
  writer.write_row(cells)
  writer.take_text()
}

pub data Unsaved { reason: LogLine }

pub Unsaved is Shown {
  fn text(self) -> LogLine { @reason }
}

pub type CsvFile { path: Path, header: Text }

// Finds out now if the file can't be saved, and not after the learner has begun.
pub fn CsvFile.prepare(path: Path, header: Str) -> CsvFile {
  file = CsvFile { path, header }
  file.append("")
  file
}

fn CsvFile.append(self, rows: Str) { io.append_lines(@path, rows, @header, lock_wait) }

// Runs `work`, and saves each row that it passes to its argument. Another task does the saving, so
// that a slow disk holds up neither the sound nor the keys. If a save fails, `work` is canceled.
// If both fail, this fails as the save did, since nothing else would show that a row is missing.
pub fn CsvFile.with_writer<E>(self, work: fn(fn(Text)) fails E) {
  (failure, _) = queue.Queue<Text>.new(Size.largest()).with_handle(
    rows => tasks.all(
      () => {
        work(row => if not queue.try_put(rows, row) {
          panic("the queue is open, and has no limit")
        }) catch e {
          queue.close(rows)
          return some(e)
        }

        queue.close(rows)
        none
      },
      // The last rows come after a signal or a failure, so only the queue's closing ends this.
      () => tasks.uncanceled(forever, () => {
        // Each save syncs the disk, and piped answers can come far faster than that.
        while queue.pop_many(rows, Size.largest()) is :ok(waiting) {
          cores.without_blocking(() => @append(waiting.join(""))) catch e {
            fail Unsaved { reason: "{e}" }
          }
        }
      }),
    )
  )
  if take failure is some(e) { fail e }
}
