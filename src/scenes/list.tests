// Rules 4 and 6: the list has each cue that was played, and says truly whether it was heard.
import exec
import tasks
import unix
import server/scenarios { read_file }
import ../main { with_tool }
import ./harness { Gap, Presses, Setup, drinks, listed_cues, pause, press, press_each, saved }
import ./stand_ins { Lock, Recording, Speaker, VoiceLock }

with Speaker = Recording {}, VoiceLock = Lock {}

// The list in the form of `Speaker.runs`, which can't tell a cue from its repeat.
fn listed_runs() -> List<(Text, Int)> {
  var runs = List<(Text, Int)>()
  for (prompt, count) in listed_cues() {
    if edit runs.last() is some(run) and run.0 == prompt {
      run.1 += count
    } else {
      runs.push((prompt, count))
    }
  }

  runs
}

test "the list has the cues that were played, and none that were only prepared" with scenarios {
  with_tool(() => {
    app = drinks.start()
    pause(20s)
    press(app, "m", 200ms)
    press(app, "s", 10s)
    press(app, "ny", 10s)
    app.type_text("yy")
    expect app.wait_for_exit(1s) == 0
    expect saved() == [
      "coffee,1,k,100,heard,500,500",
      "coffee,2,cof,100,cut short,{Speaker.runs()[1].1},500",
      "coffee,2,cof,80,heard,625,625",
      "tea,1,t,100,heard,500,500",
    ]
  })
}

test "a cue is saved without waiting for the next one to be made" with scenarios {
  with_tool(() => {
    app = drinks.start()
    pause(2.2s)
    press(app, "k", 500ms)
    expect saved() == ["coffee,1,k,100,cut short,{Speaker.played()},500"]
  })
}

test "after a quit, a cue is saved without waiting for the player to finish the next"
    with scenarios {
  with_tool(() => {
    app = Setup { ..drinks, allowance: "5s" }.start()
    pause(2.1s)
    for key in ["r", "r", "r", "q"] { press(app, key, 50ms) }
    pause(600ms)
    app.signal(:kill)
    expect 500 < Speaker.played() < 1000
    expect saved() == ["coffee,1,k,100,heard,500,500"]
  })
}

test "a cue that has been played outlasts a power cut" with scenarios {
  with_tool(() => {
    _ = drinks.start()
    pause(3s)
    scenarios.power_loss()
    expect saved() == ["coffee,1,k,100,heard,500,500"]
  })
}

test "a signal stops the cue, and what was played of it is saved" with scenarios {
  with_tool(() => {
    app = drinks.start(has_terminal: each(false, true))
    pause(2.2s)
    signal: unix.SignalKind = each(:int, :term, :hup, :quit)
    app.signal(signal)
    expect app.wait_for_exit(1s) == 128 + signal.number
    expect Speaker.played() < 300 and Speaker.unplayed() == 0
    expect saved() == ["coffee,1,k,100,cut short,{Speaker.played()},500"]
  })
}

test "when the player dies, only what it confirmed is listed" with scenarios {
  with_tool(() => {
    app = Setup { ..drinks, player: "play-briefly" }.start()
    pause(5s)
    app.type_text("m")
    expect app.wait_for_exit(1s) == 1 and app.stderr() == "prompts: the player ended early\n"
    expect saved() == ["coffee,1,k,100,heard,500,500", "coffee,2,cof,100,cut short,200,500"]
  })
}

test "when the voice can no longer be run, all that the player was sent is listed" with scenarios {
  with_tool(() => {
    app = drinks.start()
    pause(1s)
    drinks.remove_voice()
    pause(1.2s)
    app.type_text("m")
    expect app.wait_for_exit(5s) == 1
    expect app.stderr() == "prompts: can't run the voice: it isn't a program\n"
    sent = Speaker.runs()[0].1
    expect Speaker.runs() == [("k 100", sent)]
    expect saved() == ["coffee,1,k,100,cut short,{sent},500"]
  })
}

test "a screen that's closed ends the session, and loses no cue" with scenarios {
  with_tool(() => {
    app = drinks.start()
    pause(2.2s)
    app.close_output()
    app.type_text("m")
    expect app.wait_for_exit(1s) == 1
    expect saved() == ["coffee,1,k,100,cut short,{Speaker.played()},500"]
  })
}

test "two sessions at once both add to one list" with scenarios {
  with_tool(() => {
    Exec.register("beep", exec.Script { steps: [:stdout("ab")] })
    Exec.register("confirm", exec.Script { steps: [:read_to_end, :stdout("1\n")] })
    setup = Setup { ..drinks, voice: "beep", player: "confirm" }
    codes = tasks.map(["", "y"], keys => setup.run(input: keys).exit_code)
    expect codes == [0, 0]
    expect saved().sorted() == ["coffee,1,k,100,heard,1,1", "tea,1,t,100,heard,1,1"]
  })
}

test "whatever is pressed, the list has just what was played, in order" (
  presses: Presses,
  last_gap: Gap,
  is_signaled: Bool,
) with scenarios {
  set_time_limit(120s)
  with_tool(() => {
    app = Setup { ..drinks, options: "--guesses 2" }.start()
    pause(2s)
    press_each(app, presses)
    pause(last_gap.time)
    if app.exit_code() is none {
      if is_signaled { app.signal(:term) } else { app.type_text("q") }
    }

    expect app.wait_for_exit(1s) is not none and app.stderr() == ""
    expect listed_runs() == Speaker.runs() and Speaker.unplayed() == 0
    expect Speaker.most_unplayed() <= 50
  })
}

test "whatever fails, the list never says more than was played" with scenarios {
  set_time_limit(120s)
  with_tool(() => {
    result = simulate(() => Setup { ..drinks, options: "--guesses 1" }.run())
    expect Speaker.most_unplayed() <= 50
    if result.exit_code == 0 and Speaker.played() > 0 {
      expect saved() == ["coffee,1,k,100,heard,500,500"]
    }

    if Speaker.played() < 500 { expect not (read_file("cues.csv") else "").contains("heard") }
  })
}
