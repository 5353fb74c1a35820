// A CSV file that each session adds rows to, and that a person opens in a spreadsheet.
import cores
import csv
import io

// How long another program may keep the file locked.
const lock_wait = 10s

// This is more than any header needs, even with a byte order mark, quotes and CR LF.
const max_header_bytes = 1024

pub fn row(cells: [Text]) -> Text {
  var writer = csv.Writer.for_people(',', line_ending: :lf)
  writer.write_row(cells)
  writer.take_text()
}

pub data Unsaved { reason: LogLine }

pub Unsaved is Shown {
  fn text(self) -> LogLine { @reason }
}

// Messages refer to the file by the `option` that named it, or by its `title`.
pub data CsvFile { option: LogLine, title: LogLine, path: Path, header: Text }

pub fn CsvFile.create_if_missing(self) {
  if io.stat(@path) is none { _ = io.open_to_write(@path) }
}

// Fails if this is an ordinary file that begins with anything but its header.
pub fn CsvFile.check_header(self) {
  start = @read_start() catch io.Error { reason: :missing, .. } { return }
  if not start.is_empty() and not begins_with_header(start, @header) {
    fail Unsaved { reason: "{@option} names a file that doesn't begin with the right header" }
  }
}

// Returns nothing for a pipe or a device, which a read could disturb.
fn CsvFile.read_start(self) -> List<u8> {
  if io.stat(@path)?.kind != :file { return [] }
  locked = io.open(@path)
  locked.lock(lock_wait, shared: true)

  // It's opened again, since whoever had the lock may have replaced it.
  var start = List<u8>()
  io.open(@path).read_with(max_bytes: max_header_bytes, bytes => start.extend(bytes))
  start
}

fn begins_with_header(start: [u8], header: Str) -> Bool {
  line = start[..min(start.find_or_end('\n') + 1, start.size)].utf8() else return false
  (csv.rows(line, ',') == csv.rows(header, ',')) catch _ { false }
}

// A file that has its header doesn't get another.
pub fn CsvFile.save_header(self) { @append("") }

// Other tasks carry on meanwhile, even if the disk hangs.
pub fn CsvFile.save(self, rows: [Text]) {
  cores.without_blocking(() => @append(rows.join(""))) catch e { fail Unsaved { reason: "{e}" } }
}

fn CsvFile.append(self, rows: Str) {
  // It's checked each time, since another session or program may have put something else there.
  claim before io.append_lines(_, _, _, _) { CsvFile.check_header returned _ }

  @check_header()
  io.append_lines(@path, rows, @header, lock_wait)
}
