// The likely cues are made ahead of time.
import server/scenarios
import ../main { with_tool }
import ./harness { Setup, cues_sent, drinks, pause, press, quit }
import ./stand_ins { Lock, Recording, Speaker, VoiceLock }

with Speaker = Recording {}, VoiceLock = Lock {}

test "a cue that was guessed starts at once" with scenarios {
  with_tool(() => {
    app = drinks.start()
    pause(5s)
    press(app, "m", 30ms)
    expect cues_sent() == ["k 100", "cof 100"]
    quit(app)
  })
}

test "asking for a guess that's half made doesn't start it over" with scenarios {
  with_tool(() => {
    app = drinks.start()
    pause(3s)
    press(app, "m", 1.2s)
    expect cues_sent() == ["k 100", "cof 100"]
  })
}

test "a cue that was hushed before it was ready repeats at once" with scenarios {
  with_tool(() => {
    app = drinks.start()
    pause(1s)
    press(app, "h", 1m)
    expect Speaker.runs() == []
    press(app, "r", 30ms)
    expect cues_sent() == ["k 100"]
  })
}

test "as many guesses run at once as --jobs says" with scenarios {
  jobs = each(1, 3)
  with_tool(() => {
    _ = Setup { ..drinks, options: "--jobs {jobs}" }.start()
    pause(3s)
    expect Exec.calls.count(words => words[0] == "say") == 1 + jobs
  })
}

test "all free jobs start promptly, whether or not a cue is playing" with scenarios {
  is_playing = each(false, true)
  with_tool(() => {
    app = Setup { ..drinks, options: "--jobs 8" }.start()
    pause(1s)

    // The first cue has the voice to itself until it's made or hushed.
    if is_playing { pause(1.1s) } else { press(app, "h", 100ms) }
    finished = if is_playing { 1 } else { 0 }
    expect Exec.calls.count(words => words[0] == "say") == finished + 8
    expect Speaker.runs().size == finished
  })
}
