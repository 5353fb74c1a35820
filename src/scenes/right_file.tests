// Rule 12: rows only go into a file that's meant for them.
import csv
import tasks
import server/scenarios { CommandResult, read_file, read_file_bytes, write_file }
import ../main { with_tool }
import ../samples
import ./harness { Setup, cues_sent, pause, saved, saved_results, timed }
import ./stand_ins { Lock, Recording, Speaker, VoiceLock }

with Speaker = Recording {}, VoiceLock = Lock {}

table SavedFile | option: Str | path: Str     | header: Str {
  list          | "--log"     | "cues.csv"    | "time,step,cue,text,speed,result,samples_played,samples"
  results       | "--results" | "results.csv" | "session,step,answer,help,seconds"
}

// Runs a session that has one row for each file. The other file starts out empty.
fn run_with_file(file: SavedFile, contents: [u8]) -> CommandResult {
  for other in SavedFile.all { write_file(other.path, "") }
  write_file(file.path, contents)
  timed.run(input: "m")
}

fn expect_refusal(file: SavedFile, contents: [u8]) {
  result = run_with_file(file, contents)
  expect result.exit_code == 1 and result.stdout == "" and Speaker.runs() == []
  for other in SavedFile.all {
    expect result.stderr.contains(other.option) == (other == file)
    expect read_file_bytes(other.path) is some(found)
      and if other == file { found == contents } else { found.is_empty() }
  }
}

test "the results can't go in the exercise or the list, even one that isn't there yet"
    with scenarios {
  (file, what) =
    each(("timed", "exercise"), ("cues.csv", "list of cues"), ("./cues.csv", "list of cues"))
  with_tool(() => {
    expect Setup { ..timed, results: file }.run(input: "m")
      == CommandResult { exit_code: 1, stderr: "prompts: --results names the {what}\n" }
    expect cues_sent() == [] and read_file("timed") == samples.timed
    expect (read_file("cues.csv") else "") == ""
  })
}

test "files that were swapped, or another exercise, are refused and left alone" with scenarios {
  with_tool(() => {
    expect timed.run(input: "yy").exit_code == 0
    names = ["cues.csv", "results.csv", "drinks"]
    earlier = names.map(name => read_file(name))
    (log, results) = each(("results.csv", "cues.csv"), ("drinks", "results.csv"))
    result = Setup { exercise: "timed", log, results, allowance: none }.run(input: "m")
    expect result.exit_code == 1 and result.stderr.contains("--log")
    expect Speaker.runs() == [] and names.map(name => read_file(name)) == earlier
  })
}

test "a header counts however a spreadsheet has saved it" with scenarios {
  file = each(SavedFile.all)
  quote = each("", "\"")
  cells = file.header.split(',').map(cell => "{quote}{cell}{quote}").join(",")
  contents = "{each("", "\u{feff}")}{cells}{each("\n", "\r\n", "")}"
  with_tool(() => {
    expect run_with_file(file, contents).exit_code == 0
    expect saved().size == 1 and saved_results().size == 1
    expect read_file(file.path) is some(found) and found.starts_with(contents)
  })
}

test "a file is refused if any byte of its header is wrong, or missing" (
  file: SavedFile,
  place: u8,
  byte: u8?,
) with scenarios {
  set_time_limit(120s)
  var contents = concat([file.header, "\nrow\n"])
  at = Int(place) % (file.header.size + 1)
  removed = contents.remove(at)
  if byte is some(other) and other != removed { contents.insert(at, other) }
  with_tool(() => expect_refusal(file, contents))
}

test "a file is refused unless its header is all of its first line" with scenarios {
  file = each(SavedFile.all)
  header = file.header
  contents = each(
    "\n{header}\n",
    "\u{feff}",
    "{header},notes\n",
    "\"{header}\"\n",
    "\"{header}",
    "{header}{" ".repeat(5000)}\n",
  )
  with_tool(() => expect_refusal(file, contents))
}

test "a file that's replaced by another kind during a session gets no row" with scenarios {
  file = each(SavedFile.all)
  with_tool(() => {
    app = timed.start_session()
    write_file(file.path, samples.drinks)
    app.type_text("m")
    app.close_input()
    expect app.wait_for_exit(5s) == 1 and app.stderr().contains(file.option)
    expect read_file(file.path) == samples.drinks
  })
}

test "two sessions that begin at once with new files swapped don't mix their rows" with scenarios {
  delay = Duration.from_ms(each(0..10) * 5)
  with_tool(() => {
    _ = tasks.map([("a", "b", 0s), ("b", "a", delay)], ((log, results, time)) => {
      pause(time)
      setup = Setup { exercise: "timed", log, results, allowance: none, options: "--guesses 0" }
      setup.run(input: "yy").exit_code
    })

    for name in ["a", "b"] {
      rows = csv.rows(read_file(name) else panic("the file is there"), ',')
      expect rows.all(row => row.size == rows[0].size)
    }
  })
}
