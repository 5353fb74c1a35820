// The likely cues are made ahead of time.
import exec
import server/scenarios { write_file }
import ../main { with_punctual_tool, with_tool }
import ./harness { Setup, cues_sent, drinks, pause, press, quit, saved, saved_results }
import ./stand_ins { Lock, Recording, Speaker, VoiceLock }

with scenarios
with Speaker = Recording {}, VoiceLock = Lock {}

const humming = Setup { ..drinks, voice: "hum", results: "results.csv", allowance: none }

// A voice that can say any text.
fn register_hum() {
  Exec.register("hum", exec.Script { steps: [:read_to_end, :sleep(1s), :stdout("ab".repeat(500))] })
}

// The text and the speed of each run of the voice. The first child is the player.
fn voice_runs() -> List<Text> {
  List.filled_by(
    Exec.calls.size - 1,
    at => "{Exec.stdin_of(at + 1).trim()} {Exec.calls[at + 1][2]}",
  )
}

test "a cue that was guessed starts at once" {
  with_tool(() => {
    app = drinks.start()
    pause(5s)
    press(app, "m", 30ms)
    expect cues_sent() == ["k 100", "cof 100"]
    quit(app)
  })
}

test "asking for a guess that's half made doesn't start it over" {
  with_tool(() => {
    app = drinks.start()
    pause(3s)
    press(app, "m", 1.2s)
    expect cues_sent() == ["k 100", "cof 100"]
  })
}

test "a cue that was hushed before it was ready repeats at once" {
  with_tool(() => {
    app = drinks.start()
    pause(1s)
    press(app, "h", 1m)
    expect Speaker.runs() == []
    press(app, "r", 30ms)
    expect cues_sent() == ["k 100"]
  })
}

test "as many guesses run at once as --jobs says" {
  jobs = each(1, 3)
  with_tool(() => {
    _ = Setup { ..drinks, options: "--jobs {jobs}" }.start()
    pause(3s)
    expect Exec.calls.count(words => words[0] == "say") == 1 + jobs
  })
}

test "all free jobs start promptly, whether or not a cue is playing" {
  is_playing = each(false, true)
  with_tool(() => {
    app = Setup { ..drinks, options: "--jobs 8" }.start()
    pause(1s)

    // The first cue has the voice to itself until it's made or hushed.
    if is_playing { pause(1.1s) } else { press(app, "h", 100ms) }
    finished = if is_playing { 1 } else { 0 }
    expect Exec.calls.count(words => words[0] == "say") == finished + 8
    expect Speaker.runs().size == finished
  })
}

test "guesses reach only three choices ahead" {
  with_punctual_tool(() => {
    register_hum()
    write_file("fifty", List.filled_by(50, at => "step s{at + 1}\ncue c{at + 1}\n").join(""))
    setup = Setup { ..humming, exercise: "fifty", options: "--guesses 50" }
    app = setup.start_session(has_terminal: true)
    pause(8s)
    quit(app)
    expect voice_runs().sorted()
      == ["c1 100", "c1 60", "c1 80", "c2 100", "c2 60", "c2 80", "c3 100", "c3 80", "c4 100"]
    expect saved() == ["s1,1,c1,100,heard,500,500"]
  })
}

test "steps that have the same cue share its sound, and a # is part of its text" {
  with_punctual_tool(() => {
    register_hum()
    text = "kuh # as in coffee"
    write_file("twice", "step a\ncue {text}\nstep b\ncue {text}")
    setup = Setup { ..humming, exercise: "twice", options: "--guesses 0" }
    app = setup.start_session(has_terminal: true)
    pause(2s)
    press(app, "y", 20ms)
    expect Speaker.played() > 500
    pause(980ms)
    app.type_text("y")
    expect app.wait_for_exit(1s) == 0 and voice_runs() == ["{text} 100"]
    expect saved() == ["a,1,{text},100,heard,500,500", "b,1,{text},100,heard,500,500"]
    expect saved_results() == ["a,said it,1,2.0", "b,said it,1,1.0"]
  })
}
