// Rule 3: the cue that was asked for neither waits for a guess nor fails because of one.
import exec
import server/scenarios
import ../main { with_punctual_tool, with_tool }
import ./harness { Setup, cues_sent, drinks, pause, press, quit, saved, toast_first }
import ./stand_ins { Lock, Recording, Speaker, VoiceLock }

with Speaker = Recording {}, VoiceLock = Lock {}

test "a cue that wasn't guessed doesn't wait for the guess that's running" with scenarios {
  with_tool(() => {
    app = Setup { ..drinks, options: "--jobs 1" }.start()
    pause(2.5s)
    press(app, "n", 2.1s)
    expect cues_sent() == ["k 100", "a cup of 100"]
  })
}

test "a guess that can't be run doesn't cut off the cue that was asked for" with scenarios {
  with_tool(() => {
    app = drinks.start()
    pause(1s)
    drinks.remove_voice()
    pause(5s)
    expect saved() == ["coffee,1,k,100,heard,500,500"]
    quit(app)
  })
}

test "a cue that was asked for doesn't fail for the time that it spent behind a guess"
    with scenarios {
  with_tool(() => {
    app = Setup { ..drinks, voice: "say-in-turn", options: "--timeout 3s" }.start()
    pause(3.8s)
    press(app, "y", 10s)
    expect Speaker.runs() == [("k 100", 500), ("t 100", 500)]
  })
}

test "a voice that works by itself never fails the learner, whatever is being guessed"
    with scenarios {
  set_time_limit(120s)
  voice = each("say-in-turn", "say-or-give-up")
  key = each("s", "m", "y", "n", "k")
  time = each(2.2s, 3.8s, 4.5s, 5.8s)
  with_tool(() => {
    app = Setup { ..drinks, voice, options: "--timeout 3s --jobs 3" }.start()
    pause(time)
    app.type_text(key)
    app.close_input()
    expect app.wait_for_exit(10s) == 0 and not app.stdout().contains("failed")
    expect saved() is [_, requested] and requested.contains("heard")
  })
}

test "a request doesn't wait for a guess that ignores SIGTERM, which is killed after 250 ms"
    with scenarios {
  with_punctual_tool(() => {
    Exec.register("stubborn", exec.Script {
      steps: [:read_to_end, :stdout("ab"), :sleep(1s)],
      ignores_signals: true,
    })

    app = Setup { ..toast_first, voice: "stubborn", options: "--jobs 1" }.start_session()
    pause(1.3s)
    earlier = Exec.signals.size
    press(app, "s", 249ms)
    expect Exec.signals[earlier..].has(:term) and not Exec.signals[earlier..].has(:kill)
    pause(5ms)
    expect Exec.signals[earlier..].has(:kill)
    pause(745ms)
    expect Speaker.played() == 1 and Speaker.unplayed() == 0
    pause(20ms)
    expect saved() == ["toast,1,tuh,100,heard,1,1", "toast,1,tuh,80,heard,1,1"]
  })
}

test "a request doesn't inherit the failure of a guess that a limit has stopped" with scenarios {
  with_punctual_tool(() => {
    Exec.register("beep", exec.Script { steps: [:read_to_end, :stdout("ab")] })
    Exec.register_once("beep", exec.Script {
      steps: [:read_to_end, :sleep(1h)],
      ignores_signals: true,
    })

    app = Setup { ..toast_first, voice: "beep", options: "--jobs 1 --timeout 1s" }.start_session()
    press(app, "h", 1.1s)
    press(app, "r", 50ms)
    expect saved() == ["toast,1,tuh,100,heard,1,1"]
  })
}
