// Runs the real main on a simulated machine. The scenes for each rule are in scenes/.
import csv
import exec
import sim
import tasks
import server/scenarios { CommandResult, read_file, read_file_bytes, write_file }
import ./samples
import ./scenes/harness {
  Ending, Gap, Key, Presses, Setup, coffee, cues_sent, drinks, end_session, expect_start, pause,
  press, press_each, press_if_running, quit, saved, saved_results, timed, toast_first,
}
import ./scenes/stand_ins { Lock, Recording, Speaker, VoiceLock }

with Speaker = Recording {}, VoiceLock = Lock {}

pub fn with_tool(scene: fn()) {
  files: [(Str, [u8])] = [
    ("drinks", samples.drinks),
    ("timed", samples.timed),
    ("toast-first", samples.toast_first),
    ("coffee", samples.coffee),
    ("broken", "step a\ncue a\nyes b"),
  ]
  scenarios.run(main, autostart: false, files: files, other_programs: stand_ins.run, scene)
}

// The simulator's usual delays would make the player slower than real time.
pub fn with_punctual_tool(scene: fn()) {
  sim.set_max_delay(0ms)
  with_tool(scene)
}

test "piped keys are followed, and the last cue is played to its end" with scenarios {
  with_tool(() => {
    result = drinks.run(input: "ms")
    expect result.exit_code == 0 and Speaker.runs() == [("cof 80", 625)]
    expect result.stdout.contains("\nWhat do you drink?\nCue 2 of 3, slow (one moment)\n")
    expect Speaker.most_unplayed() == 50
  })
}

test "the screen never gives away a cue's text or a step's name" with scenarios {
  with_tool(() => {
    expect Setup { ..drinks, options: "--timeout 1s" }.run(input: "msy").stdout.lines() == [
      "r repeat, s slower, m more help, y said it, n not yet, k skip, h hush, q quit",
      "",
      "What do you drink?",
      "Cue 1 of 3 (one moment)",
      "",
      "What do you drink?",
      "Cue 2 of 3 (one moment)",
      "",
      "What do you drink?",
      "Cue 2 of 3, slow (one moment)",
      "",
      "Cue 1 of 2 (one moment)",
      "The voice failed: it took too long. Press r to try again.",
    ]
  })
}

test "a mistake in the exercise or the command line is reported" with scenarios {
  with_tool(() => {
    expect Setup { exercise: "broken" }.run() == CommandResult {
      exit_code: 1,
      stderr: "prompts: line 3 of the exercise: no step has this name\n",
    }

    expect Setup { ..drinks, options: "--jobs 0" }.run().exit_code == 2
  })
}

test "on a terminal, keys work without Enter, and a hush stops the sound" with scenarios {
  with_tool(() => {
    app = drinks.start(has_terminal: true)
    pause(2.2s)
    press(app, "h", 1m)
    hushed_at = Speaker.played()
    press(app, "r", 1s)
    app.type_text("\u{3}")
    expect app.wait_for_exit(1s) == 0 and app.stdout().contains("Cue 1 of 3\r\n")
    expect saved() == ["coffee,1,k,100,cut short,{hushed_at},500", "coffee,1,k,100,heard,500,500"]
  })
}

test "a key that has no use does nothing, wherever its bytes are split, and the next key works"
    with scenarios {
  // These are Esc, Alt-[, F2, F4, Home and Shift-F2.
  key = "\u{1b}{each("", "[", "OQ", "OS", "[H", "[1;2Q")}"
  at = each(1..=key.size)
  with_tool(() => {
    app = Setup { ..drinks, options: "--guesses 0" }.start(has_terminal: true)
    pause(each(1s, 2.2s))  // Nothing else is going on, or else the player is confirming.
    shown = app.stdout()
    press(app, key[..at], 30ms)
    press(app, key[at..], 2s)
    expect app.stdout() == shown and Speaker.runs() == [("k 100", 500)]
    quit(app)
  })
}

test "the results can't go in the exercise or the list, even one that isn't there yet"
    with scenarios {
  (file, what) =
    each(("timed", "exercise"), ("cues.csv", "list of cues"), ("./cues.csv", "list of cues"))
  with_tool(() => {
    expect Setup { ..timed, results: file }.run(input: "m")
      == CommandResult { exit_code: 1, stderr: "prompts: --results names the {what}\n" }
    expect cues_sent() == [] and read_file("timed") == samples.timed
    expect (read_file("cues.csv") else "") == ""
  })
}

test "a voice whose guess is stopped frees its lock, and makes every later cue" with scenarios {
  with_punctual_tool(() => {
    app = Setup { ..toast_first, voice: "say-and-unlock", options: "--jobs 1" }.start_session()
    pause(1.6s)
    for (key, time) in [("s", 2.4s), ("r", 2s), ("m", 2.3s)] { press(app, key, time) }
    quit(app)
    expect saved() == [
      "toast,1,tuh,100,heard,500,500",
      "toast,1,tuh,80,heard,625,625",
      "toast,1,tuh,80,heard,625,625",
      "toast,2,toast,80,heard,625,625",
    ]
    expect not app.stdout().contains("failed") and not VoiceLock.is_locked()

    // Only the slow cue's first run, which starts at once, finds the lock taken.
    expect VoiceLock.refusals() == 1
  })
}

test "whatever is pressed, a voice that cleans up never fails the learner" (
  presses: Presses,
  has_one_job: Bool,
) with scenarios {
  set_time_limit(120s)
  with_punctual_tool(() => {
    jobs = if has_one_job { 1 } else { 2 }
    options = "--guesses 3 --jobs {jobs}"
    app = Setup { ..toast_first, voice: "say-and-unlock", options }.start_session()
    press_each(app, presses)
    if app.exit_code() is none { app.close_input() }
    expect app.wait_for_exit(5s) == 0 and not app.stdout().contains("failed")
    expect not VoiceLock.is_locked()
  })
}

test "whatever stops a run of the voice, it gets to clean up" with scenarios {
  set_time_limit(120s)
  ending = each(Ending.all)
  timeout = each("30s", "500ms")
  time = each(0ms, 300ms, 600ms, 1.2s)
  with_punctual_tool(() => {
    Exec.register("leave", exec.Script { steps: [:sleep(time + 100ms)] })
    setup = Setup { ..drinks, voice: "say-and-unlock", options: "--jobs 1 --timeout {timeout}" }
    app = setup.start_for(ending, brief_player: "leave")
    pause(time)
    if ending is :no_voice {
      setup.remove_voice()
      app.type_text("k")
    }

    end_session(app, ending)
    expect app.wait_for_exit(5s) == ending.exit_code
    expect not VoiceLock.is_locked()
    if timeout == "500ms" { expect Speaker.runs() == [] }
  })
}

test "no guess is lost to the lock of one that's still cleaning up" with scenarios {
  with_punctual_tool(() => {
    app = Setup { ..drinks, voice: "say-and-unlock", options: "--jobs 1" }.start_session()
    pause(4.3s)
    press(app, "y", 6.7s)
    press(app, "m", 10ms)
    expect cues_sent() == ["k 100", "t 100", "tea 100"] and VoiceLock.refusals() == 0
  })
}

test "whatever is pressed, no guess takes the place of a run that has yet to go" (
  first_key: Key?,
  presses: Presses,
  last_gap: Gap,
  has_one_job: Bool,
) with scenarios {
  set_time_limit(120s)
  with_punctual_tool(() => {
    jobs = if has_one_job { 1 } else { 3 }
    VoiceLock.allow(jobs)
    app = Setup { ..drinks, voice: "say-and-unlock", options: "--jobs {jobs}" }.start_session()
    if first_key is some(key) { press_if_running(app, key) }
    press_each(app, presses)
    pause(last_gap.time)

    // Only the run for a cue that the learner had to wait for can have found the voice full.
    expect VoiceLock.refusals() <= app.stdout().count("(one moment)") - 1
  })
}

test "the coming hint doesn't wait for a stopped guess" with scenarios {
  with_punctual_tool(() => {
    Exec.register("stubborn", exec.Script {
      steps: [:read_to_end, :sleep(1h)],
      ignores_signals: true,
    })

    app = Setup { ..toast_first, voice: "stubborn", options: "--jobs 1" }.start_session()
    press(app, "h", 1s)
    press(app, "y", 20ms)
    expect Exec.calls.count(words => words[0] == "stubborn") == 2
  })
}

test "an answer that's waiting on a terminal is dropped, but one in a pipe isn't" with scenarios {
  with_punctual_tool(() => {
    app = coffee.start_session(has_terminal: true, waiting: "y")
    pause(1s)
    quit(app)
    expect coffee.run(input: "y").exit_code == 0
    expect saved_results() == ["coffee,stopped,0,1.0", "coffee,said it,0,0.0"]
  })
}

test "whatever is waiting on a terminal, only a quit has any effect" (
  earlier: List<Key>,
  later: List<Key>,
  is_ctrl_c: Bool?,
) with scenarios {
  set_time_limit(120s)
  quit_key = is_ctrl_c.map(is_so => if is_so { "\u{3}" } else { "q" }) else ""
  waiting = [earlier, later].map(keys => keys.map(key => key.name).join("")).join(quit_key)
  with_punctual_tool(() => {
    app = Setup { ..coffee, options: "--guesses 0" }.start_session(
      has_terminal: true,
      waiting: waiting,
    )
    if quit_key == "" {
      expect_start("kuh 100", Clock.monotonic() + 2s)
      quit(app)
      expect saved_results() == ["coffee,stopped,1,2.0"]
    } else {
      expect app.wait_for_exit(1s) == 0 and saved_results() == ["coffee,stopped,0,0.0"]
    }
  })
}

test "files that were swapped, or another exercise, are refused and left alone" with scenarios {
  with_tool(() => {
    expect timed.run(input: "yy").exit_code == 0
    names = ["cues.csv", "results.csv", "drinks"]
    earlier = names.map(name => read_file(name))
    (log, results) = each(("results.csv", "cues.csv"), ("drinks", "results.csv"))
    result = Setup { exercise: "timed", log, results, allowance: none }.run(input: "m")
    expect result.exit_code == 1 and result.stderr.contains("--log")
    expect Speaker.runs() == [] and names.map(name => read_file(name)) == earlier
  })
}

table SavedFile | option: Str | path: Str     | header: Str {
  list          | "--log"     | "cues.csv"    | "time,step,cue,text,speed,result,samples_played,samples"
  results       | "--results" | "results.csv" | "session,step,answer,help,seconds"
}

// Runs a session that has one row for each file. The other file starts out empty.
fn run_with_file(file: SavedFile, contents: [u8]) -> CommandResult {
  for other in SavedFile.all { write_file(other.path, "") }
  write_file(file.path, contents)
  timed.run(input: "m")
}

fn expect_refusal(file: SavedFile, contents: [u8]) {
  result = run_with_file(file, contents)
  expect result.exit_code == 1 and result.stdout == "" and Speaker.runs() == []
  for other in SavedFile.all {
    expect result.stderr.contains(other.option) == (other == file)
    expect read_file_bytes(other.path) is some(found)
      and if other == file { found == contents } else { found.is_empty() }
  }
}

test "a header counts however a spreadsheet has saved it" with scenarios {
  file = each(SavedFile.all)
  quote = each("", "\"")
  cells = file.header.split(',').map(cell => "{quote}{cell}{quote}").join(",")
  contents = "{each("", "\u{feff}")}{cells}{each("\n", "\r\n", "")}"
  with_tool(() => {
    expect run_with_file(file, contents).exit_code == 0
    expect saved().size == 1 and saved_results().size == 1
    expect read_file(file.path) is some(found) and found.starts_with(contents)
  })
}

test "a file is refused if any byte of its header is wrong, or missing" (
  file: SavedFile,
  place: u8,
  byte: u8?,
) with scenarios {
  set_time_limit(120s)
  var contents = concat([file.header, "\nrow\n"])
  at = Int(place) % (file.header.size + 1)
  removed = contents.remove(at)
  if byte is some(other) and other != removed { contents.insert(at, other) }
  with_tool(() => expect_refusal(file, contents))
}

test "a file is refused unless its header is all of its first line" with scenarios {
  file = each(SavedFile.all)
  header = file.header
  contents = each(
    "\n{header}\n",
    "\u{feff}",
    "{header},notes\n",
    "\"{header}\"\n",
    "\"{header}",
    "{header}{" ".repeat(5000)}\n",
  )
  with_tool(() => expect_refusal(file, contents))
}

test "a file that's replaced by another kind during a session gets no row" with scenarios {
  file = each(SavedFile.all)
  with_tool(() => {
    app = timed.start_session()
    write_file(file.path, samples.drinks)
    app.type_text("m")
    app.close_input()
    expect app.wait_for_exit(5s) == 1 and app.stderr().contains(file.option)
    expect read_file(file.path) == samples.drinks
  })
}

test "two sessions that begin at once with new files swapped don't mix their rows" with scenarios {
  delay = Duration.from_ms(each(0..10) * 5)
  with_tool(() => {
    _ = tasks.map([("a", "b", 0s), ("b", "a", delay)], ((log, results, time)) => {
      pause(time)
      setup = Setup { exercise: "timed", log, results, allowance: none, options: "--guesses 0" }
      setup.run(input: "yy").exit_code
    })

    for name in ["a", "b"] {
      rows = csv.rows(read_file(name) else panic("the file is there"), ',')
      expect rows.all(row => row.size == rows[0].size)
    }
  })
}

test "the start of a paste that never ends doesn't disable the keyboard" with scenarios {
  with_punctual_tool(() => {
    app = coffee.start_session(has_terminal: true)
    pause(200ms)
    press(app, "\u{1b}[200~", 1.3s)
    app.type_text("y")
    expect app.wait_for_exit(1s) == 0 and saved_results() == ["coffee,said it,0,1.5"]
    expect Speaker.runs() == []
  })
}
