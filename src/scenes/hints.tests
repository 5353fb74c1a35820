// Rule 7: a hint comes after its whole wait, unless the learner has called it off.
import server/scenarios
import ../main { with_punctual_tool }
import ./harness {
  Setup, coffee, cues_sent, expect_start, pause, press, saved, saved_results, timed,
}
import ./stand_ins { Lock, Recording, Speaker, VoiceLock }

with Speaker = Recording {}, VoiceLock = Lock {}

test "each hint comes after its wait, and nothing follows the last" with scenarios {
  options = each("--jobs 2", "--jobs 1", "--jobs 1 --guesses 0")
  with_punctual_tool(() => {
    app = Setup { ..timed, options }.start_session()
    began = Clock.monotonic()
    expect_start("kuh 100", began + 2s)
    expect_start("coff 100", began + 4.5s)
    expect_start("coffee 100", began + 7s)
    pause(5s)
    expect Speaker.runs() == [("kuh 100", 500), ("coff 100", 500), ("coffee 100", 500)]
    expect app.stdout().lines()[1..]
      == ["Your turn", "Cue 1 of 3", "Cue 2 of 3", "Cue 3 of 3"].flat_map(line => [
        "",
        "A hot, dark drink.",
        line,
      ])
    app.signal(:term)
    expect app.wait_for_exit(1s) == 128 + 15 and saved_results() == ["coffee,stopped,3,12.0"]
  })
}

test "hints keep a slower speed, and a hush holds them until the next choice" with scenarios {
  with_punctual_tool(() => {
    app = Setup { ..timed, options: "--guesses 0" }.start_session()
    began = Clock.monotonic()
    pause(1.5s)
    app.type_text("s")
    expect_start("kuh 80", began + 2.5s)
    expect_start("coff 80", began + 2.5s + 625ms + 2s)
    expect app.stdout().ends_with("Cue 2 of 3, slow\n")
    press(app, "h", 10s)
    expect Speaker.runs() is [_, (_, sent)]
      and saved()[1] == "coffee,2,coff,80,cut short,{sent},625"
    press(app, "m", 2s)
    expect cues_sent() == ["kuh 80", "coff 80", "coffee 80"]
  })
}

test "a wait doesn't begin until the player has confirmed the last sample" with scenarios {
  with_punctual_tool(() => {
    _ = Setup { ..timed, player: "play-and-hold-back" }.start_session()
    began = Clock.monotonic()
    expect_start("kuh 100", began + 2s)
    expect_start("coff 100", began + 7.5s)
  })
}

test "a new visit gets a whole wait, which a key with no use doesn't lengthen" with scenarios {
  with_punctual_tool(() => {
    app = timed.start_session()
    began = Clock.monotonic()
    pause(1.5s)
    press(app, "n", 1s)
    app.type_text("x")
    expect_start("kuh 100", began + 3.5s)
  })
}

test "a hint that fails is only reported once it's due, and no other follows it" with scenarios {
  with_punctual_tool(() => {
    app = Setup { ..timed, voice: "say-all-but-coff" }.start_session()
    pause(4.5s)
    expect not app.stdout().contains("failed")

    // Like any request that has met a guess in the voice, it's tried twice.
    pause(2.1s)
    expect app.stdout().contains("The voice failed")
    pause(8.4s)
    expect cues_sent() == ["kuh 100"]
    press(app, "k", 100ms)
    expect saved_results() == ["coffee,skipped,1,15.0"]
  })
}

test "a hush or the end of input stops a hint that fell due while the program was suspended"
    with scenarios {
  with_punctual_tool(() => {
    app = timed.start_session()
    pause(1.5s)
    app.signal(:stop)
    keys = each("h", "", "\n")
    app.type_text(keys)
    if keys != "h" { app.close_input() }
    pause(1m)
    app.signal(:cont)
    pause(1m)
    expect cues_sent() == [] and app.stdout().ends_with("Your turn\n")
  })
}

test "after a hush in the learner's turn, more help is the first cue, and hints follow it"
    with scenarios {
  with_punctual_tool(() => {
    app = Setup { ..coffee, allowance: none }.start_session(has_terminal: true)
    began = Clock.monotonic()
    pause(1s)
    press(app, "h", 4s)
    expect cues_sent() == []
    press(app, "m", 20ms)
    expect cues_sent() == ["kuh 100"]
    expect_start("coffee 100", began + 7.5s)
    pause(began + 9s - Clock.monotonic())
    app.type_text("\u{4}")
    expect app.wait_for_exit(1s) == 0 and saved_results() == ["coffee,stopped,2,9.0"]
    expect saved() == ["coffee,1,kuh,100,heard,500,500", "coffee,2,coffee,100,heard,500,500"]
  })
}
