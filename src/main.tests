// Runs the real main on a simulated machine. The scenes for each rule are in scenes/.
import sim
import server/scenarios { CommandResult }
import ./samples
import ./scenes/harness { Setup, drinks }
import ./scenes/stand_ins { Lock, Recording, Speaker, VoiceLock }

with Speaker = Recording {}, VoiceLock = Lock {}

pub fn with_tool(scene: fn()) {
  files: [(Str, [u8])] = [
    ("drinks", samples.drinks),
    ("timed", samples.timed),
    ("toast-first", samples.toast_first),
    ("coffee", samples.coffee),
    ("broken", "step a\ncue a\nyes b"),
  ]
  scenarios.run(main, autostart: false, files: files, other_programs: stand_ins.run, scene)
}

// The simulator's usual delays would make the player slower than real time.
pub fn with_punctual_tool(scene: fn()) {
  sim.set_max_delay(0ms)
  with_tool(scene)
}

test "piped keys are followed, and the last cue is played to its end" with scenarios {
  with_tool(() => {
    result = drinks.run(input: "ms")
    expect result.exit_code == 0 and Speaker.runs() == [("cof 80", 625)]
    expect result.stdout.contains("\nWhat do you drink?\nCue 2 of 3, slow (one moment)\n")
    expect Speaker.most_unplayed() == 50
  })
}

test "the screen never gives away a cue's text or a step's name" with scenarios {
  with_tool(() => {
    expect Setup { ..drinks, options: "--timeout 1s" }.run(input: "msy").stdout.lines() == [
      "r repeat, s slower, m more help, y said it, n not yet, k skip, h hush, q quit",
      "",
      "What do you drink?",
      "Cue 1 of 3 (one moment)",
      "",
      "What do you drink?",
      "Cue 2 of 3 (one moment)",
      "",
      "What do you drink?",
      "Cue 2 of 3, slow (one moment)",
      "",
      "Cue 1 of 2 (one moment)",
      "The voice failed: it took too long. Press r to try again.",
    ]
  })
}

test "a mistake in the exercise or the command line is reported" with scenarios {
  with_tool(() => {
    expect Setup { exercise: "broken" }.run() == CommandResult {
      exit_code: 1,
      stderr: "prompts: line 3 of the exercise: no step has this name\n",
    }

    expect Setup { ..drinks, options: "--jobs 0" }.run().exit_code == 2
  })
}
