// Runs the real main on a simulated machine. The scenes for each rule are in scenes/.
import csv
import exec
import sim
import tasks
import server/scenarios { CommandResult, read_file, read_file_bytes, write_file }
import ./samples
import ./scenes/harness {
  Ending, Gap, Key, Presses, Setup, coffee, cues_sent, drinks, end_session, expect_start,
  listed_cues, pause, press, press_each, press_if_running, quit, saved, saved_results, timed,
  toast_first,
}
import ./scenes/stand_ins { Lock, Recording, Speaker, VoiceLock }

with Speaker = Recording {}, VoiceLock = Lock {}

pub fn with_tool(scene: fn()) {
  files: [(Str, [u8])] = [
    ("drinks", samples.drinks),
    ("timed", samples.timed),
    ("toast-first", samples.toast_first),
    ("coffee", samples.coffee),
    ("broken", "step a\ncue a\nyes b"),
  ]
  scenarios.run(main, autostart: false, files: files, other_programs: stand_ins.run, scene)
}

// The simulator's usual delays would make the player slower than real time.
pub fn with_punctual_tool(scene: fn()) {
  sim.set_max_delay(0ms)
  with_tool(scene)
}

test "piped keys are followed, and the last cue is played to its end" with scenarios {
  with_tool(() => {
    result = drinks.run(input: "ms")
    expect result.exit_code == 0 and Speaker.runs() == [("cof 80", 625)]
    expect result.stdout.contains("\nWhat do you drink?\nCue 2 of 3, slow (one moment)\n")
    expect Speaker.most_unplayed() == 50
  })
}

test "the screen never gives away a cue's text or a step's name" with scenarios {
  with_tool(() => {
    expect Setup { ..drinks, options: "--timeout 1s" }.run(input: "msy").stdout.lines() == [
      "r repeat, s slower, m more help, y said it, n not yet, k skip, h hush, q quit",
      "",
      "What do you drink?",
      "Cue 1 of 3 (one moment)",
      "",
      "What do you drink?",
      "Cue 2 of 3 (one moment)",
      "",
      "What do you drink?",
      "Cue 2 of 3, slow (one moment)",
      "",
      "Cue 1 of 2 (one moment)",
      "The voice failed: it took too long. Press r to try again.",
    ]
  })
}

test "a mistake in the exercise or the command line is reported" with scenarios {
  with_tool(() => {
    expect Setup { exercise: "broken" }.run() == CommandResult {
      exit_code: 1,
      stderr: "prompts: line 3 of the exercise: no step has this name\n",
    }

    expect Setup { ..drinks, options: "--jobs 0" }.run().exit_code == 2
  })
}

test "on a terminal, keys work without Enter, and a hush stops the sound" with scenarios {
  with_tool(() => {
    app = drinks.start(has_terminal: true)
    pause(2.2s)
    press(app, "h", 1m)
    hushed_at = Speaker.played()
    press(app, "r", 1s)
    app.type_text("\u{3}")
    expect app.wait_for_exit(1s) == 0 and app.stdout().contains("Cue 1 of 3\r\n")
    expect saved() == ["coffee,1,k,100,cut short,{hushed_at},500", "coffee,1,k,100,heard,500,500"]
  })
}

test "a key that has no use does nothing, wherever its bytes are split, and the next key works"
    with scenarios {
  // These are Esc, Alt-[, F2, F4, Home and Shift-F2.
  key = "\u{1b}{each("", "[", "OQ", "OS", "[H", "[1;2Q")}"
  at = each(1..=key.size)
  with_tool(() => {
    app = Setup { ..drinks, options: "--guesses 0" }.start(has_terminal: true)
    pause(each(1s, 2.2s))  // Nothing else is going on, or else the player is confirming.
    shown = app.stdout()
    press(app, key[..at], 30ms)
    press(app, key[at..], 2s)
    expect app.stdout() == shown and Speaker.runs() == [("k 100", 500)]
    quit(app)
  })
}

test "each hint comes after its wait, and nothing follows the last" with scenarios {
  options = each("--jobs 2", "--jobs 1", "--jobs 1 --guesses 0")
  with_punctual_tool(() => {
    app = Setup { ..timed, options }.start_session()
    began = Clock.monotonic()
    expect_start("kuh 100", began + 2s)
    expect_start("coff 100", began + 4.5s)
    expect_start("coffee 100", began + 7s)
    pause(5s)
    expect Speaker.runs() == [("kuh 100", 500), ("coff 100", 500), ("coffee 100", 500)]
    expect app.stdout().lines()[1..]
      == ["Your turn", "Cue 1 of 3", "Cue 2 of 3", "Cue 3 of 3"].flat_map(line => [
        "",
        "A hot, dark drink.",
        line,
      ])
    app.signal(:term)
    expect app.wait_for_exit(1s) == 128 + 15 and saved_results() == ["coffee,stopped,3,12.0"]
  })
}

test "hints keep a slower speed, and a hush holds them until the next choice" with scenarios {
  with_punctual_tool(() => {
    app = Setup { ..timed, options: "--guesses 0" }.start_session()
    began = Clock.monotonic()
    pause(1.5s)
    app.type_text("s")
    expect_start("kuh 80", began + 2.5s)
    expect_start("coff 80", began + 2.5s + 625ms + 2s)
    expect app.stdout().ends_with("Cue 2 of 3, slow\n")
    press(app, "h", 10s)
    expect Speaker.runs() is [_, (_, sent)]
      and saved()[1] == "coffee,2,coff,80,cut short,{sent},625"
    press(app, "m", 2s)
    expect cues_sent() == ["kuh 80", "coff 80", "coffee 80"]
  })
}

test "a wait doesn't begin until the player has confirmed the last sample" with scenarios {
  with_punctual_tool(() => {
    _ = Setup { ..timed, player: "play-and-hold-back" }.start_session()
    began = Clock.monotonic()
    expect_start("kuh 100", began + 2s)
    expect_start("coff 100", began + 7.5s)
  })
}

test "a new visit gets a whole wait, which a key with no use doesn't lengthen" with scenarios {
  with_punctual_tool(() => {
    app = timed.start_session()
    began = Clock.monotonic()
    pause(1.5s)
    press(app, "n", 1s)
    app.type_text("x")
    expect_start("kuh 100", began + 3.5s)
  })
}

test "a hint that fails is only reported once it's due, and no other follows it" with scenarios {
  with_punctual_tool(() => {
    app = Setup { ..timed, voice: "say-all-but-coff" }.start_session()
    pause(4.5s)
    expect not app.stdout().contains("failed")

    // Like any request that has met a guess in the voice, it's tried twice.
    pause(2.1s)
    expect app.stdout().contains("The voice failed")
    pause(8.4s)
    expect cues_sent() == ["kuh 100"]
    press(app, "k", 100ms)
    expect saved_results() == ["coffee,skipped,1,15.0"]
  })
}

test "a hush or the end of input stops a hint that fell due while the program was suspended"
    with scenarios {
  with_punctual_tool(() => {
    app = timed.start_session()
    pause(1.5s)
    app.signal(:stop)
    keys = each("h", "", "\n")
    app.type_text(keys)
    if keys != "h" { app.close_input() }
    pause(1m)
    app.signal(:cont)
    pause(1m)
    expect cues_sent() == [] and app.stdout().ends_with("Your turn\n")
  })
}

test "a word that's said unaided needed no help, and an untimed step has a result too"
    with scenarios {
  with_punctual_tool(() => {
    app = timed.start_session()
    pause(1.5s)
    expect app.stdout().lines()[1..] == ["", "A hot, dark drink.", "Your turn"]
    press(app, "y", 3.5s)
    quit(app)
    expect saved() == ["toast,1,tuh,100,heard,500,500"]
    expect saved_results() == ["coffee,said it,0,1.5", "toast,stopped,1,3.5"]
  })
}

test "sound that's confirmed after the answer is help for its own visit alone" with scenarios {
  with_punctual_tool(() => {
    app = timed.start_session()
    pause(2005ms)
    expect Speaker.played() == 0 and Speaker.unplayed() == 50
    press(app, "n", 1050ms)
    press(app, "y", 100ms)
    expect saved() == ["coffee,1,kuh,100,cut short,50,500"] and app.exit_code() is none
    expect saved_results() == ["coffee,not yet,1,2.0", "coffee,said it,0,1.0"]
  })
}

test "each session adds its results under one header" with scenarios {
  with_punctual_tool(() => {
    for keys in ["yy", ""] {
      expect timed.run(input: keys).exit_code == 0 and cues_sent() == []
      pause(1s)
    }

    expect saved_results()
      == ["coffee,said it,0,0.0", "toast,said it,0,0.0", "coffee,stopped,0,0.0"]
    rows = csv.rows(read_file("results.csv") else panic("the file is there"), ',')
    expect rows[0] == ["session", "step", "answer", "help", "seconds"]
    expect rows[1][0] == rows[2][0] and rows[2][0] < rows[3][0]
  })
}

test "the results can't go in the exercise or the list, even one that isn't there yet"
    with scenarios {
  (file, what) =
    each(("timed", "exercise"), ("cues.csv", "list of cues"), ("./cues.csv", "list of cues"))
  with_tool(() => {
    expect Setup { ..timed, results: file }.run(input: "m")
      == CommandResult { exit_code: 1, stderr: "prompts: --results names the {what}\n" }
    expect cues_sent() == [] and read_file("timed") == samples.timed
    expect (read_file("cues.csv") else "") == ""
  })
}

test "however the session ends, its last visit has one result" with scenarios {
  ending = each(Ending.all)
  with_punctual_tool(() => {
    setup = Setup { ..drinks, voice: "say-long", results: "results.csv" }
    app = setup.start_for(ending)
    setup.end_in_first_sound(app, ending)
    seconds = match ending {
      :quit | :signal | :no_voice | :no_screen => "2.2"
      :end_of_input => "3.4"
      :no_player => "2.7"
    }

    expect app.wait_for_exit(5s) == ending.exit_code
    expect saved_results() == ["coffee,stopped,1,{seconds}"]
  })
}

test "two sessions at once both add to one results file" with scenarios {
  with_tool(() => {
    codes = tasks.map(["yy", "kk"], keys => timed.run(input: keys).exit_code)
    expect codes == [0, 0]
    expect saved_results().sorted() == [
      "coffee,said it,0,0.0",
      "coffee,skipped,0,0.0",
      "toast,said it,0,0.0",
      "toast,skipped,0,0.0",
    ]
  })
}

const lead_in = Setup { ..toast_first, allowance: none, options: "--lead-in 100ms" }

test "a lead-in is only sent once its cue is ready, and isn't counted in the list" with scenarios {
  with_punctual_tool(() => {
    app = lead_in.start_session()
    pause(999ms)
    expect Speaker.runs() == []
    pause(6ms)
    expect Speaker.runs() == [("blank", 100), ("tuh 100", 100)]
    pause(1995ms)
    quit(app)
    expect Speaker.runs() == [("blank", 100), ("tuh 100", 500)]
    expect saved() == ["toast,1,tuh,100,heard,500,500"]
    expect saved_results() == ["toast,stopped,1,3.0"]
    expect app.stdout().lines()[1..] == ["", "Cue 1 of 2 (one moment)"]
  })
}

test "a repeat has the same lead-in at any speed" with scenarios {
  with_punctual_tool(() => {
    app = lead_in.start_session()
    pause(3s)
    for key in ["r", "s"] { press(app, key, 3s) }
    quit(app)
    expect Speaker.runs() == [
      ("blank", 100),
      ("tuh 100", 500),
      ("blank", 100),
      ("tuh 100", 500),
      ("blank", 100),
      ("tuh 80", 625),
    ]
    expect saved() == [
      "toast,1,tuh,100,heard,500,500",
      "toast,1,tuh,100,heard,500,500",
      "toast,1,tuh,80,heard,625,625",
    ]
  })
}

test "a hint's lead-in begins after the whole wait" with scenarios {
  with_punctual_tool(() => {
    app = lead_in.start_session()
    began = Clock.monotonic()
    pause(3s)
    app.type_text("y")
    for (cue, due) in [("kuh 100", 5s), ("coffee 100", 7.6s)] {
      earlier = cues_sent()
      pause(began + due - 1ms - Clock.monotonic())
      expect cues_sent() == earlier and Speaker.unplayed() == 0
      pause(602ms)
      expect Speaker.runs()[earlier.size..] == [("blank", 100), (cue, 500)]
      expect Speaker.unplayed() == 0
    }

    pause(began + 10s - Clock.monotonic())
    quit(app)
    expect saved_results() == ["toast,said it,1,3.0", "coffee,stopped,2,7.0"]
  })
}

test "a cue that's cut short counts only the voice's samples" with scenarios {
  with_punctual_tool(() => {
    app = lead_in.start_session()
    pause(1205ms)
    expect Speaker.played() + Speaker.unplayed() == 400
    press(app, "h", 1s)
    expect saved() == ["toast,1,tuh,100,cut short,300,500"]
  })
}

test "a cue that the voice fails on gets no lead-in" with scenarios {
  with_punctual_tool(() => {
    app = Setup { ..lead_in, voice: "say-all-but-tuh" }.start_session()
    pause(5s)
    quit(app)
    expect app.stdout().ends_with("The voice failed: it exited with 1. Press r to try again.\n")
    expect Speaker.runs() == [] and saved() == [] and saved_results() == ["toast,stopped,0,5.0"]
  })
}

test "a lead-in is rounded down to whole samples, and there's none by default" with scenarios {
  (rate, options, count) = each(
    (22050, "--lead-in 10ms", 220),
    (22050, "--lead-in 0s", 0),
    (22050, "", 0),
    (1000, "--lead-in 999us", 0),
    (1000, "--lead-in 2s", 2000),
  )
  with_tool(() => {
    expect Setup { ..lead_in, rate, options }.run().exit_code == 0
    blank: List<(Text, Int)> = if count > 0 { [("blank", count)] } else { [] }
    expect Speaker.runs() == blank + [("tuh 100", 500)]
  })
}

test "a lead-in that's out of range or has no unit is a bad command line" with scenarios {
  with_tool(() => {
    options = "--lead-in {each("2001ms", "100", "-1ms")}"
    result = Setup { ..lead_in, rate: none, options }.run()
    expect result.exit_code == 2 and result.stderr.contains("--lead-in") and Speaker.runs() == []
  })
}

test "a hint that's answered in its lead-in is no help, and the next wait is all silence"
    with scenarios {
  with_punctual_tool(() => {
    app = Setup { ..timed, options: "--lead-in 1s" }.start_session()
    began = Clock.monotonic()
    pause(2505ms)
    press(app, "n", 1s)
    expect saved() == [] and saved_results() == ["coffee,not yet,0,2.5"]

    // The player ran out of blank sound at 2.55 s.
    pause(began + 4549ms - Clock.monotonic())
    expect Speaker.runs() == [("blank", 550)]
    pause(1502ms)
    expect Speaker.runs() == [("blank", 550 + 1000), ("kuh 100", 500)] and Speaker.unplayed() == 0
  })
}

test "a session that ends in a lead-in lists no cue, unless it's only the input that ended"
    with scenarios {
  ending = each(Ending.all)
  with_punctual_tool(() => {
    setup = Setup { ..lead_in, voice: "say", options: "--lead-in 1s" }
    app = setup.start_for(ending)
    setup.end_in_first_sound(app, ending)
    help_and_seconds = match ending {
      :quit | :signal | :no_voice | :no_screen => "0,2.2"
      :end_of_input => "1,3.3"
      :no_player => "0,2.7"
    }

    rows: List<Text> = if ending is :end_of_input { ["toast,1,tuh,100,heard,500,500"] } else { [] }
    expect app.wait_for_exit(5s) == ending.exit_code and saved() == rows
    expect saved_results() == ["toast,stopped,{help_and_seconds}"]
  })
}

test "whatever is pressed, each cue that's played follows a whole lead-in" (
  presses: Presses,
  is_timed: Bool,
) with scenarios {
  set_time_limit(120s)
  with_tool(() => {
    exercise = if is_timed { "timed" } else { "drinks" }
    app = Setup { exercise, options: "--guesses 2 --lead-in 120ms" }.start()
    pause(2s)
    press_each(app, presses)
    if app.exit_code() is none { app.close_input() }
    expect app.wait_for_exit(5s) == 0 and Speaker.most_unplayed() <= 50

    // A lead-in that was cut short runs on into the next one.
    runs = Speaker.runs()
    for at, run in runs {
      if run.0 != "blank" { expect runs[at - 1].0 == "blank" and runs[at - 1].1 >= 120 }
    }

    expect listed_cues() == runs.filter(run => run.0 != "blank")
  })
}

test "a voice whose guess is stopped frees its lock, and makes every later cue" with scenarios {
  with_punctual_tool(() => {
    app = Setup { ..toast_first, voice: "say-and-unlock", options: "--jobs 1" }.start_session()
    pause(1.6s)
    for (key, time) in [("s", 2.4s), ("r", 2s), ("m", 2.3s)] { press(app, key, time) }
    quit(app)
    expect saved() == [
      "toast,1,tuh,100,heard,500,500",
      "toast,1,tuh,80,heard,625,625",
      "toast,1,tuh,80,heard,625,625",
      "toast,2,toast,80,heard,625,625",
    ]
    expect not app.stdout().contains("failed") and not VoiceLock.is_locked()

    // Only the slow cue's first run, which starts at once, finds the lock taken.
    expect VoiceLock.refusals() == 1
  })
}

test "whatever is pressed, a voice that cleans up never fails the learner" (
  presses: Presses,
  has_one_job: Bool,
) with scenarios {
  set_time_limit(120s)
  with_punctual_tool(() => {
    jobs = if has_one_job { 1 } else { 2 }
    options = "--guesses 3 --jobs {jobs}"
    app = Setup { ..toast_first, voice: "say-and-unlock", options }.start_session()
    press_each(app, presses)
    if app.exit_code() is none { app.close_input() }
    expect app.wait_for_exit(5s) == 0 and not app.stdout().contains("failed")
    expect not VoiceLock.is_locked()
  })
}

test "whatever stops a run of the voice, it gets to clean up" with scenarios {
  set_time_limit(120s)
  ending = each(Ending.all)
  timeout = each("30s", "500ms")
  time = each(0ms, 300ms, 600ms, 1.2s)
  with_punctual_tool(() => {
    Exec.register("leave", exec.Script { steps: [:sleep(time + 100ms)] })
    setup = Setup { ..drinks, voice: "say-and-unlock", options: "--jobs 1 --timeout {timeout}" }
    app = setup.start_for(ending, brief_player: "leave")
    pause(time)
    if ending is :no_voice {
      setup.remove_voice()
      app.type_text("k")
    }

    end_session(app, ending)
    expect app.wait_for_exit(5s) == ending.exit_code
    expect not VoiceLock.is_locked()
    if timeout == "500ms" { expect Speaker.runs() == [] }
  })
}

test "no guess is lost to the lock of one that's still cleaning up" with scenarios {
  with_punctual_tool(() => {
    app = Setup { ..drinks, voice: "say-and-unlock", options: "--jobs 1" }.start_session()
    pause(4.3s)
    press(app, "y", 6.7s)
    press(app, "m", 10ms)
    expect cues_sent() == ["k 100", "t 100", "tea 100"] and VoiceLock.refusals() == 0
  })
}

test "whatever is pressed, no guess takes the place of a run that has yet to go" (
  first_key: Key?,
  presses: Presses,
  last_gap: Gap,
  has_one_job: Bool,
) with scenarios {
  set_time_limit(120s)
  with_punctual_tool(() => {
    jobs = if has_one_job { 1 } else { 3 }
    VoiceLock.allow(jobs)
    app = Setup { ..drinks, voice: "say-and-unlock", options: "--jobs {jobs}" }.start_session()
    if first_key is some(key) { press_if_running(app, key) }
    press_each(app, presses)
    pause(last_gap.time)

    // Only the run for a cue that the learner had to wait for can have found the voice full.
    expect VoiceLock.refusals() <= app.stdout().count("(one moment)") - 1
  })
}

test "the coming hint doesn't wait for a stopped guess" with scenarios {
  with_punctual_tool(() => {
    Exec.register("stubborn", exec.Script {
      steps: [:read_to_end, :sleep(1h)],
      ignores_signals: true,
    })

    app = Setup { ..toast_first, voice: "stubborn", options: "--jobs 1" }.start_session()
    press(app, "h", 1s)
    press(app, "y", 20ms)
    expect Exec.calls.count(words => words[0] == "stubborn") == 2
  })
}

test "an answer that's waiting on a terminal is dropped, but one in a pipe isn't" with scenarios {
  with_punctual_tool(() => {
    app = coffee.start_session(has_terminal: true, waiting: "y")
    pause(1s)
    quit(app)
    expect coffee.run(input: "y").exit_code == 0
    expect saved_results() == ["coffee,stopped,0,1.0", "coffee,said it,0,0.0"]
  })
}

test "whatever is waiting on a terminal, only a quit has any effect" (
  earlier: List<Key>,
  later: List<Key>,
  is_ctrl_c: Bool?,
) with scenarios {
  set_time_limit(120s)
  quit_key = is_ctrl_c.map(is_so => if is_so { "\u{3}" } else { "q" }) else ""
  waiting = [earlier, later].map(keys => keys.map(key => key.name).join("")).join(quit_key)
  with_punctual_tool(() => {
    app = Setup { ..coffee, options: "--guesses 0" }.start_session(
      has_terminal: true,
      waiting: waiting,
    )
    if quit_key == "" {
      expect_start("kuh 100", Clock.monotonic() + 2s)
      quit(app)
      expect saved_results() == ["coffee,stopped,1,2.0"]
    } else {
      expect app.wait_for_exit(1s) == 0 and saved_results() == ["coffee,stopped,0,0.0"]
    }
  })
}

test "files that were swapped, or another exercise, are refused and left alone" with scenarios {
  with_tool(() => {
    expect timed.run(input: "yy").exit_code == 0
    names = ["cues.csv", "results.csv", "drinks"]
    earlier = names.map(name => read_file(name))
    (log, results) = each(("results.csv", "cues.csv"), ("drinks", "results.csv"))
    result = Setup { exercise: "timed", log, results, allowance: none }.run(input: "m")
    expect result.exit_code == 1 and result.stderr.contains("--log")
    expect Speaker.runs() == [] and names.map(name => read_file(name)) == earlier
  })
}

table SavedFile | option: Str | path: Str     | header: Str {
  list          | "--log"     | "cues.csv"    | "time,step,cue,text,speed,result,samples_played,samples"
  results       | "--results" | "results.csv" | "session,step,answer,help,seconds"
}

// Runs a session that has one row for each file. The other file starts out empty.
fn run_with_file(file: SavedFile, contents: [u8]) -> CommandResult {
  for other in SavedFile.all { write_file(other.path, "") }
  write_file(file.path, contents)
  timed.run(input: "m")
}

fn expect_refusal(file: SavedFile, contents: [u8]) {
  result = run_with_file(file, contents)
  expect result.exit_code == 1 and result.stdout == "" and Speaker.runs() == []
  for other in SavedFile.all {
    expect result.stderr.contains(other.option) == (other == file)
    expect read_file_bytes(other.path) is some(found)
      and if other == file { found == contents } else { found.is_empty() }
  }
}

test "a header counts however a spreadsheet has saved it" with scenarios {
  file = each(SavedFile.all)
  quote = each("", "\"")
  cells = file.header.split(',').map(cell => "{quote}{cell}{quote}").join(",")
  contents = "{each("", "\u{feff}")}{cells}{each("\n", "\r\n", "")}"
  with_tool(() => {
    expect run_with_file(file, contents).exit_code == 0
    expect saved().size == 1 and saved_results().size == 1
    expect read_file(file.path) is some(found) and found.starts_with(contents)
  })
}

test "a file is refused if any byte of its header is wrong, or missing" (
  file: SavedFile,
  place: u8,
  byte: u8?,
) with scenarios {
  set_time_limit(120s)
  var contents = concat([file.header, "\nrow\n"])
  at = Int(place) % (file.header.size + 1)
  removed = contents.remove(at)
  if byte is some(other) and other != removed { contents.insert(at, other) }
  with_tool(() => expect_refusal(file, contents))
}

test "a file is refused unless its header is all of its first line" with scenarios {
  file = each(SavedFile.all)
  header = file.header
  contents = each(
    "\n{header}\n",
    "\u{feff}",
    "{header},notes\n",
    "\"{header}\"\n",
    "\"{header}",
    "{header}{" ".repeat(5000)}\n",
  )
  with_tool(() => expect_refusal(file, contents))
}

test "a file that's replaced by another kind during a session gets no row" with scenarios {
  file = each(SavedFile.all)
  with_tool(() => {
    app = timed.start_session()
    write_file(file.path, samples.drinks)
    app.type_text("m")
    app.close_input()
    expect app.wait_for_exit(5s) == 1 and app.stderr().contains(file.option)
    expect read_file(file.path) == samples.drinks
  })
}

test "two sessions that begin at once with new files swapped don't mix their rows" with scenarios {
  delay = Duration.from_ms(each(0..10) * 5)
  with_tool(() => {
    _ = tasks.map([("a", "b", 0s), ("b", "a", delay)], ((log, results, time)) => {
      pause(time)
      setup = Setup { exercise: "timed", log, results, allowance: none, options: "--guesses 0" }
      setup.run(input: "yy").exit_code
    })

    for name in ["a", "b"] {
      rows = csv.rows(read_file(name) else panic("the file is there"), ',')
      expect rows.all(row => row.size == rows[0].size)
    }
  })
}

test "the start of a paste that never ends doesn't disable the keyboard" with scenarios {
  with_punctual_tool(() => {
    app = coffee.start_session(has_terminal: true)
    pause(200ms)
    press(app, "\u{1b}[200~", 1.3s)
    app.type_text("y")
    expect app.wait_for_exit(1s) == 0 and saved_results() == ["coffee,said it,0,1.5"]
    expect Speaker.runs() == []
  })
}
