// What the scenes share: ways to start the program, to play the learner and to see what came of it.
import csv
import exec
import tasks
import server/scenarios { CommandResult, HostProcess, read_file, run_command, start_command }
import ./stand_ins { Speaker }

with scenarios

// A command line. An option that's none is left out.
pub data Setup {
  exercise: Text,
  voice: Text = "say",
  player: Text = "play",
  log: Text = "cues.csv",
  results: Text? = none,
  rate: Int? = 1000,
  allowance: Text? = "50ms",
  options: Text = "",
}

pub const drinks = Setup { exercise: "drinks" }
pub const timed = Setup { exercise: "timed", voice: "say-quickly", results: "results.csv" }
pub const toast_first = Setup { ..timed, exercise: "toast-first" }
pub const coffee = Setup { ..timed, exercise: "coffee" }

fn Setup.command_line(self) -> Text {
  var line = "{@exercise} --voice {@voice} --player {@player} --log {@log}"
  if @results is some(file) { line.add(" --results {file}") }
  if @rate is some(rate) { line.add(" --rate {rate}") }
  if @allowance is some(time) { line.add(" --allowance {time}") }
  "{line} {@options}"
}

pub fn Setup.run(self, input: Str = "") -> CommandResult {
  run_command(@command_line(), input: input)
}

pub fn Setup.start(self, has_terminal: Bool = false) -> HostProcess {
  start_command(@command_line(), has_terminal: has_terminal)
}

// Returns once the first step is entered, which is only after the files' headers have been saved.
pub fn Setup.start_session(self, has_terminal: Bool = false, waiting: Str = "") -> HostProcess {
  app = @start(has_terminal)
  app.type_text(waiting)
  while not app.stdout().contains("q quit") and app.exit_code() is none { pause(1ms) }
  app
}

pub fn pause(time: Duration) { _ = tasks.sleep(time) }

pub fn press(app: HostProcess, keys: Str, then_wait: Duration) {
  app.type_text(keys)
  pause(then_wait)
}

pub fn quit(app: HostProcess) {
  app.type_text("q")
  expect app.wait_for_exit(1s) == 0
}

pub type Key = r | s | m | y | n | k | h

// These fall within the allowance, within a cue, while the voice works, and after all of those.
pub table Gap | time: Duration {
  brief       | 25ms
  short       | 205ms
  long        | 2105ms
  longest     | 3005ms
}

pub type Presses = List<(Gap, Key)> where it.size <= 5

// An earlier key may have ended the exercise.
pub fn press_if_running(app: HostProcess, key: Key) {
  if app.exit_code() is none { app.type_text(key.name) }
}

pub fn press_each(app: HostProcess, presses: Presses) {
  for (gap, key) in presses {
    pause(gap.time)
    press_if_running(app, key)
  }
}

pub table Ending | exit_code: Int {
  quit           | 0
  end_of_input   | 0
  signal         | 128 + 15
  no_player      | 1
  no_voice       | 1
  no_screen      | 1
}

// Like `start_session`, but if the session is to end for want of a player, it gets `brief_player`.
pub fn Setup.start_for(self, ending: Ending, brief_player: Str = "play-briefly") -> HostProcess {
  if ending is not :no_player { return @start_session() }
  Setup { ..self, player: brief_player }.start_session()
}

// The runs that are already under way carry on.
pub fn Setup.remove_voice(self) { Exec.register(@voice, exec.Script { runnable: false }) }

// Brings the ending on 200 ms into the first sound, with a voice that needs 2 s to make it.
pub fn Setup.end_in_first_sound(self, app: HostProcess, ending: Ending) {
  pause(1s)
  @remove_voice()
  pause(1.2s)
  end_session(app, ending)
}

pub fn end_session(app: HostProcess, ending: Ending) {
  match ending {
    :quit => app.type_text("q")
    :end_of_input => app.close_input()
    :signal => app.signal(:term)
    :no_player => {}
    :no_voice => app.type_text("m")
    :no_screen => {
      app.close_output()
      app.type_text("r")
    }
  }
}

pub fn cues_sent() -> List<Text> { Speaker.runs().map(run => run.0) }

// Checks that no cue starts until `time`, and that this one then starts within 20 ms.
pub fn expect_start(cue: Str, time: MonotonicTime) {
  earlier = cues_sent()
  pause(time - 1ms - Clock.monotonic())
  expect cues_sent() == earlier
  pause(21ms)
  expect cues_sent() == earlier + [cue]
}

// The saved rows, without their times.
pub fn saved(file: Str = "cues.csv") -> List<Text> {
  rows = csv.rows(read_file(file) else panic("the file is there"), ',')
  rows[1..].map(row => row[1..].join(","))
}

pub fn saved_results() -> List<Text> { saved("results.csv") }

// Each row's text and speed, and the number of its samples that were played.
pub fn listed_cues() -> List<(Text, Int)> {
  saved().map(row => {
    [_, _, text, speed, result, played, length] =
      row.split(',').list() else panic("a row has 7 cells")
    expect (result == "heard") == (played == length)

    ("{text} {speed}", played.to_int() else panic("it's a number"))
  })
}
