import exec { FakeExec, FakeStreams, Script, Scripts }
import sim

with Exec, Scripts = FakeExec.new(), Net = FakeStreams.new()

fn prompt(text: Str) -> Prompt { Prompt { text, speed: :slow } }

fn new_voice() -> Voice {
  Voice.new(Options { program: "say", rate: 10, time_limit: 30s })
}

fn Voice.describe_next(edit self) -> Text {
  loop {
    match @next_outcome() {
      some(:made(made, clip)) => return "{made.text}: {clip}"
      some(:failed(failed, reason)) => return "{failed.text}: {reason}"
      some(:crowded_out(failed)) => return "{failed.text}: crowded out"
      some(:cannot_run(_, cause)) => fail cause
      none => @wait()
    }
  }
}

fn outcome_of(script: Script) -> Text {
  Exec.register("say", script)
  var voice = new_voice()
  voice.work_on([prompt("-tea")])
  voice.describe_next()
}

test "the voice gets the rate, the speed and the text, and its output becomes a clip" {
  expect outcome_of(Script {
    steps: [:read_to_end, :stdout("\u{1}"), :sleep(1s), :stdout("\u{2}")],
  }) == "-tea: [513]"

  expect Exec.calls == [["say", "10", "80"]] and Exec.stdin_of(0) == "-tea\n"
}

test "a voice that goes wrong makes no clip" {
  expect outcome_of(Script { steps: [:stdout("ab")], code: 3 }) == "-tea: it exited with 3"
  expect outcome_of(Script { steps: [:stdout("ab"), :sleep(1h)] }) == "-tea: it took too long"
  expect outcome_of(Script {}) == "-tea: it wrote no sound"
  expect outcome_of(Script { steps: [:stdout("abc")] })
    == "-tea: it stopped halfway through a sample"
  expect outcome_of(Script { steps: [:stdout("ab".repeat(3001))] })
    == "-tea: it wrote over 300s of sound"
  expect outcome_of(Script { runnable: false }) fails CannotRun { .. }
}

test "a late child gets SIGTERM at its deadline, and fails even if it then exits with 0" {
  sim.set_max_delay(0ms)
  Exec.register("say", Script { steps: [:stdout("ab"), :sleep(30.1s)], ignores_signals: true })
  var voice = new_voice()
  voice.work_on([prompt("a")])
  (outcome, _) = tasks.all(
    () => voice.describe_next(),
    () => {
      _ = tasks.sleep(30s - 1ms)
      expect Exec.signals == []
      _ = tasks.sleep(5ms)
      expect Exec.signals.has(:term) and not Exec.signals.has(:kill)
    },
  )
  expect outcome == "a: it took too long"
}

test "work that's still wanted carries on, and the rest is stopped" {
  Exec.register("say", Script { steps: [:sleep(1s), :stdout("\u{1}\u{2}")], ignores_signals: true })
  var voice = new_voice()
  for _ in 0..2 { voice.work_on([prompt("a"), prompt("b")]) }
  voice.work_on([prompt("b")])
  expect Exec.calls.size == 2 and Exec.signals.has(:kill)
  expect voice.describe_next() == "b: [513]" and voice.running() == []
}

test "a stopped child isn't mistaken for a later one with the same prompt" {
  Exec.register("say", Script { steps: [:stdout("\u{1}"), :sleep(1s), :stdout("\u{2}")] })
  var voice = new_voice()
  voice.work_on([prompt("a")])
  voice.wait()
  voice.work_on([])
  voice.work_on([prompt("a")])
  expect voice.describe_next() == "a: [513]"
}

test "children that write in turn each make their own prompt's clip" {
  Exec.register_once("say", Script { steps: [:stdout("\u{1}"), :sleep(3s), :stdout("\u{0}")] })
  Exec.register_once("say", Script { steps: [:sleep(1s), :stdout("\u{2}\u{0}")] })
  Exec.register_once("say", Script { steps: [:stdout("\u{3}\u{0}"), :sleep(2s)], code: 1 })
  var voice = new_voice()
  for _ in 0..3 { voice.work_on([prompt("a"), prompt("b"), prompt("c")]) }
  expect voice.describe_next() == "b: [2]"
  expect voice.describe_next() == "c: crowded out"
  expect voice.describe_next() == "a: [1]"
  expect [0, 1, 2].map(child => Exec.stdin_of(child)) == ["a\n", "b\n", "c\n"]
}

test "a prompt that failed beside another child is only blamed once it has failed alone" {
  Exec.register("say", Script { steps: [:sleep(1s)], code: 1 })
  var voice = new_voice()
  voice.work_on([prompt("a")])
  voice.work_on([prompt("b")])
  expect voice.describe_next() == "b: crowded out"
  voice.work_on([prompt("b")])
  expect voice.describe_next() == "b: it exited with 1"
}
