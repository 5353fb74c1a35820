// Rules 1 and 2: a key stops the old cue, and the player never has more than the allowance.
import server/scenarios { becomes_true }
import ../main { with_tool }
import ./harness { Setup, drinks, pause, press }
import ./stand_ins { Lock, Recording, Speaker, VoiceLock }

with Speaker = Recording {}, VoiceLock = Lock {}

test "after a skip, no more of the old cue is sent" with scenarios {
  with_tool(() => {
    app = drinks.start()
    pause(20s)
    press(app, "m", 200ms)
    app.type_text("k")
    expect becomes_true(20ms, () => app.stdout().ends_with("Cue 1 of 2\n"))
    sent = Speaker.runs()[1].1
    pause(2s)
    expect sent < 300 and Speaker.runs() == [("k 100", 500), ("cof 100", sent), ("m 100", 500)]
    expect Speaker.most_unplayed() == 50
  })
}

test "a key that arrives with a confirmation stops the cue before the room is filled"
    with scenarios {
  key = each("k", "m", "h", "q")
  with_tool(() => {
    app = drinks.start()
    pause(2.2s)
    app.signal(:stop)
    pause(1s)
    sent = Speaker.runs()[0]
    expect sent.1 < 300 and Speaker.unplayed() == 0

    app.type_text(key)
    app.signal(:cont)
    pause(1s)
    expect Speaker.runs()[0] == sent
  })
}

test "an allowance that isn't a whole number of samples is rounded down" with scenarios {
  (allowance, most) = each(("50ms", 1102), ("19ms", 418), ("1500us", 33))
  with_tool(() => {
    expect Setup { ..drinks, voice: "say-long", rate: 22050, allowance }.run().exit_code == 0
    expect Speaker.most_unplayed() == most
  })
}
