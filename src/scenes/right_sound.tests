// Rule 5: a voice that fails is reported, and what it wrote isn't played.
import server/scenarios
import ../main { with_tool }
import ./harness { Setup, drinks, pause, press, quit, saved }
import ./stand_ins { Lock, Recording, Speaker, VoiceLock }

with Speaker = Recording {}, VoiceLock = Lock {}

test "a voice that always fails is reported for each request, and isn't run in a loop"
    with scenarios {
  with_tool(() => {
    app = Setup { ..drinks, voice: "false", options: "--guesses 3" }.start()
    pause(1m)
    press(app, "r", 1m)
    expect app.stdout().count("The voice failed: it exited with 1. Press r to try again.") == 2

    // There are two requests and three guesses, and the repeat brings one new guess in.
    expect Exec.calls.count(words => words[0] == "false") == 2 + 3 + 1
    quit(app)
  })
}

test "a voice that runs past --timeout isn't played" with scenarios {
  with_tool(() => {
    expect Setup { ..drinks, options: "--timeout 1900ms" }.run().stdout.contains("it took too long")
    expect Speaker.runs() == [] and saved() == []
  })
}
