// A CSV file that each session adds rows to, and that a person opens in a spreadsheet.
import cores
import csv
import io
import queue
import tasks

// How long another program may keep the file locked.
const lock_wait = 10s

// This is more than any header needs, even with a byte order mark, quotes and CR LF.
const max_header_bytes = 1024

pub fn row(cells: [Text]) -> Text {
  var writer = csv.Writer.for_people(',', line_ending: :lf)
  writer.write_row(cells)
  writer.take_text()
}

pub data Unsaved { reason: LogLine }

pub Unsaved is Shown {
  fn text(self) -> LogLine { @reason }
}

// `option` is the one that named the file.
pub data CsvFile { option: LogLine, path: Path, header: Text }

// Fails if this is an ordinary file that begins with anything but its header.
pub fn CsvFile.check_header(self) {
  start = @read_start() catch io.Error { reason: :missing, .. } { return }
  if not start.is_empty() and not begins_with_header(start, @header) {
    fail Unsaved { reason: "{@option} names a file that doesn't begin with the right header" }
  }
}

// Returns nothing for a pipe or a device, which a read could disturb.
fn CsvFile.read_start(self) -> List<u8> {
  if io.stat(@path)?.kind != :file { return [] }
  locked = io.open(@path)
  locked.lock(lock_wait, shared: true)

  // It's opened again, since whoever had the lock may have replaced it.
  var start = List<u8>()
  io.open(@path).read_with(max_bytes: max_header_bytes, bytes => start.extend(bytes))
  start
}

fn begins_with_header(start: [u8], header: Str) -> Bool {
  line = start[..min(start.find_or_end('\n') + 1, start.size)].utf8() else return false
  (csv.rows(line, ',') == csv.rows(header, ',')) catch _ { false }
}

// Finds out now if the file can't be saved, and not after the learner has begun.
pub fn CsvFile.prepare(self) { @append("") }

fn CsvFile.append(self, rows: Str) {
  // It's checked each time, since another session or program may have put something else there.
  claim before io.append_lines(_, _, _, _) { CsvFile.check_header returned _ }

  @check_header()
  io.append_lines(@path, rows, @header, lock_wait)
}

// Runs `work`, and saves each row that it passes to its argument. Another task does the saving, so
// that a slow disk holds up neither the sound nor the keys. If a save fails, `work` is canceled.
// If both fail, this fails as the save did, since nothing else would show that a row is missing.
pub fn CsvFile.with_writer<E>(self, work: fn(fn(Text)) fails E) {
  (failure, _) = queue.Queue<Text>.new(Size.largest()).with_handle(
    rows => tasks.all(
      () => {
        work(row => if not queue.try_put(rows, row) {
          panic("the queue is open, and has no limit")
        }) catch e {
          queue.close(rows)
          return some(e)
        }

        queue.close(rows)
        none
      },
      // The last rows come after a signal or a failure, so only the queue's closing ends this.
      () => tasks.uncanceled(forever, () => {
        // Each save syncs the disk, and piped answers can come far faster than that.
        while queue.pop_many(rows, Size.largest()) is :ok(waiting) {
          cores.without_blocking(() => @append(waiting.join(""))) catch e {
            fail Unsaved { reason: "{e}" }
          }
        }
      }),
    )
  )
  if take failure is some(e) { fail e }
}
