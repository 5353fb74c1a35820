// Rule 10: a stopped run of the voice gets to clean up, and keeps its job until it has gone.
import exec
import server/scenarios
import ../main { with_punctual_tool }
import ./harness {
  Ending, Gap, Key, Presses, Setup, cues_sent, drinks, end_session, pause, press, press_each,
  press_if_running, quit, saved, toast_first,
}
import ./stand_ins { Lock, Recording, Speaker, VoiceLock }

with Speaker = Recording {}, VoiceLock = Lock {}

test "a voice whose guess is stopped frees its lock, and makes every later cue" with scenarios {
  with_punctual_tool(() => {
    app = Setup { ..toast_first, voice: "say-and-unlock", options: "--jobs 1" }.start_session()
    pause(1.6s)
    for (key, time) in [("s", 2.4s), ("r", 2s), ("m", 2.3s)] { press(app, key, time) }
    quit(app)
    expect saved() == [
      "toast,1,tuh,100,heard,500,500",
      "toast,1,tuh,80,heard,625,625",
      "toast,1,tuh,80,heard,625,625",
      "toast,2,toast,80,heard,625,625",
    ]
    expect not app.stdout().contains("failed") and not VoiceLock.is_locked()

    // Only the slow cue's first run, which starts at once, finds the lock taken.
    expect VoiceLock.refusals() == 1
  })
}

test "whatever is pressed, a voice that cleans up never fails the learner" (
  presses: Presses,
  has_one_job: Bool,
) with scenarios {
  set_time_limit(120s)
  with_punctual_tool(() => {
    jobs = if has_one_job { 1 } else { 2 }
    options = "--guesses 3 --jobs {jobs}"
    app = Setup { ..toast_first, voice: "say-and-unlock", options }.start_session()
    press_each(app, presses)
    if app.exit_code() is none { app.close_input() }
    expect app.wait_for_exit(5s) == 0 and not app.stdout().contains("failed")
    expect not VoiceLock.is_locked()
  })
}

test "whatever stops a run of the voice, it gets to clean up" with scenarios {
  set_time_limit(120s)
  ending = each(Ending.all)
  timeout = each("30s", "500ms")
  time = each(0ms, 300ms, 600ms, 1.2s)
  with_punctual_tool(() => {
    Exec.register("leave", exec.Script { steps: [:sleep(time + 100ms)] })
    setup = Setup { ..drinks, voice: "say-and-unlock", options: "--jobs 1 --timeout {timeout}" }
    app = setup.start_for(ending, brief_player: "leave")
    pause(time)
    if ending is :no_voice {
      setup.remove_voice()
      app.type_text("k")
    }

    end_session(app, ending)
    expect app.wait_for_exit(5s) == ending.exit_code
    expect not VoiceLock.is_locked()
    if timeout == "500ms" { expect Speaker.runs() == [] }
  })
}

test "no guess is lost to the lock of one that's still cleaning up" with scenarios {
  with_punctual_tool(() => {
    app = Setup { ..drinks, voice: "say-and-unlock", options: "--jobs 1" }.start_session()
    pause(4.3s)
    press(app, "y", 6.7s)
    press(app, "m", 10ms)
    expect cues_sent() == ["k 100", "t 100", "tea 100"] and VoiceLock.refusals() == 0
  })
}

test "whatever is pressed, no guess takes the place of a run that has yet to go" (
  first_key: Key?,
  presses: Presses,
  last_gap: Gap,
  has_one_job: Bool,
) with scenarios {
  set_time_limit(120s)
  with_punctual_tool(() => {
    jobs = if has_one_job { 1 } else { 3 }
    VoiceLock.allow(jobs)
    app = Setup { ..drinks, voice: "say-and-unlock", options: "--jobs {jobs}" }.start_session()
    if first_key is some(key) { press_if_running(app, key) }
    press_each(app, presses)
    pause(last_gap.time)

    // Only the run for a cue that the learner had to wait for can have found the voice full.
    expect VoiceLock.refusals() <= app.stdout().count("(one moment)") - 1
  })
}

test "the coming hint doesn't wait for a stopped guess" with scenarios {
  with_punctual_tool(() => {
    Exec.register("stubborn", exec.Script {
      steps: [:read_to_end, :sleep(1h)],
      ignores_signals: true,
    })

    app = Setup { ..toast_first, voice: "stubborn", options: "--jobs 1" }.start_session()
    press(app, "h", 1s)
    press(app, "y", 20ms)
    expect Exec.calls.count(words => words[0] == "stubborn") == 2
  })
}
