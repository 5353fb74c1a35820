import ./exercise { parse }
import ./samples

fn prompt(text: Str) -> Prompt { Prompt { text, speed: :normal } }

fn drinks() -> Session {
  Session.new(parse(samples.drinks), allowance: 2, max_guesses: 4)
}

// Sends one piece, and has the player confirm it.
fn Session.play_piece(edit self) -> List<u16> {
  piece = copy @playback.next_piece()
  @playback.advance()
  @playback.confirm(@playback.sent)
  piece
}

test "the first cue is made alone, and then the guesses" {
  var session = drinks()
  expect session.voice_work([], 2) == [prompt("k")]
  session.add_clip(prompt("k"), [1, 2, 3])
  expect session.play_piece() == [1, 2]
  expect session.voice_work([], 2) == [prompt("cof"), prompt("t")]
}

test "a guess is silent until it's asked for, and then plays at once" {
  var session = drinks()
  session.add_clip(prompt("cof"), [4, 5])
  expect session.play_piece() == []
  session.choose(:more)
  expect session.awaited is none and session.play_piece() == [4, 5]
}

test "a choice stops the old cue, even if the new one isn't ready" {
  var session = drinks()
  session.add_clip(prompt("k"), [1, 2, 3])
  _ = session.play_piece()
  choice = each(Choice.all)
  session.choose(choice)
  expected: List<u16> = if choice is :repeat { [1, 2] } else { [] }
  expect session.play_piece() == expected
}

test "a cue that was skipped or hushed while it was being made stays silent" {
  var session = drinks()
  if each(true, false) { session.choose(:skip) } else { session.hush() }
  session.add_clip(prompt("k"), [1, 2, 3])
  expect session.play_piece() == []
}

test "a guess that failed is tried again when it's asked for" {
  var session = drinks()
  expect not session.add_failure(prompt("cof"))
  session.choose(:more)
  expect session.voice_work([], 2) == [prompt("cof")]
  expect session.add_failure(prompt("cof")) and not session.is_busy()
}

test "skipping the last step stops its cue and ends the session" {
  var session = drinks()
  session.choose(:skip)
  session.add_clip(prompt("m"), [1, 2, 3])
  session.choose(:skip)
  expect session.is_over and session.play_piece() == []
}

fn timed(max_guesses: Size = 4) -> Session {
  Session.new(parse(samples.timed), allowance: 2, max_guesses: max_guesses)
}

test "entering a timed step plays nothing, even if its cue is ready" {
  var session = timed()
  session.add_clip(prompt("kuh"), [1, 2, 3])
  expect session.play_piece() == []
  session.choose(:more)
  expect session.play_piece() == [1, 2]
  session.choose(:no)
  expect session.play_piece() == [] and not session.is_busy()
}

fn at(time: Duration) -> MonotonicTime { MonotonicTime.distant_past() + time }

test "a hint needs the whole wait, which begins once the last visit's sound has been played" {
  var session = timed()
  session.add_clip(prompt("kuh"), [1, 2, 3])
  session.choose(:more)
  session.playback.advance()
  session.choose(:no)
  session.begin_wait(at(0s))
  session.playback.confirm(2)
  session.begin_wait(at(5s))
  session.begin_wait(at(6s))
  expect not session.give_due_hint(at(7s - 1us))
  expect session.give_due_hint(at(7s)) and session.play_piece() == [1, 2]
}

test "after a hush or a failure, hints only come back with the next choice" {
  var session = timed()
  if each(true, false) {
    session.hush()
  } else {
    session.choose(:repeat)
    expect session.add_failure(prompt("kuh"))
  }

  session.add_clip(prompt("kuh"), [1])
  session.begin_wait(at(0s))
  expect not session.give_due_hint(at(1h))

  session.choose(:repeat)
  expect session.play_piece() == [1]
  session.begin_wait(at(1h))
  expect session.give_due_hint(at(1h + 2s)) and session.awaited == prompt("coff")
}

test "the coming hint is tried beside the guesses, then alone, and then not until it's due" {
  var session = timed()
  session.add_clip(prompt("kuh"), [1])
  session.add_crowding(prompt("coff"))  // It's only a guess so far.
  session.choose(:repeat)
  expect session.voice_work([], 2) is [first, _] and first == prompt("coff")
  session.add_crowding(prompt("coff"))
  expect session.voice_work([], 2) == [prompt("coff")]
  expect not session.add_failure(prompt("coff"))
  expect not session.voice_work([], 9).has(prompt("coff"))

  _ = session.play_piece()
  session.begin_wait(at(0s))
  expect session.give_due_hint(at(2s)) and session.voice_work([], 2) == [prompt("coff")]
}

// Each choice at the hub leads to a different prompt, and every other step leads back to it.
const hub = """
  step hub
    cue first
    cue more
    yes a
    no b
    skip c
  step a
    cue yes
    yes hub
    no hub
  step b
    cue no
    yes hub
    no hub
  step c
    cue skip
    yes hub
    no hub
  """

fn first_guess_at_hub(choices: [Choice]) -> List<Prompt> {
  var session = Session.new(parse(hub), allowance: 2, max_guesses: 4)
  session.add_clip(prompt("first"), [1])
  for choice in choices { session.choose(choice) }
  expect session.position == Position {}
  session.voice_work([], 1)
}

test "whichever choice the learner has been making is prepared for first" {
  expect first_guess_at_hub([:yes, :yes]) == [prompt("yes")]
  expect first_guess_at_hub([:no, :no]) == [prompt("no")]
  expect first_guess_at_hub([:skip, :skip]) == [prompt("skip")]

  // Two different answers bring them back, so that neither becomes the habit.
  back = [Choice.no, :skip]
  expect first_guess_at_hub(List.filled(9, Choice.more) + back) == [prompt("more")]
  expect first_guess_at_hub(List.filled(9, Choice.slower) + back)
    == [Prompt { text: "first", speed: :slow }]
}

// A place in the list of the voice's work.
type Job = Int where 0 <= it < 3
type Event = choose(Choice) | hush | make(Job) | fail_job(Job) | play

// No two prompts have a sample in common.
fn sound_of(prompt: Prompt) -> Clip {
  index = samples.texts.find(prompt.text) else panic("the text is one of the exercise's")
  List.filled_by(5, at => u16(index * 100 + Int(prompt.speed) * 10 + at))
}

test "all that's played is the cue that was asked for last, from its start" (events: List<Event>) {
  var session = drinks(), due: List<u16> = sound_of(prompt("k"))
  for event in events {
    work = session.voice_work([], 3)
    match event {
      :choose(choice) => {
        session.choose(choice)
        if session.is_over { break }
        due = sound_of(session.position.prompt(session.exercise))
      }
      :hush => {
        session.hush()
        due.clear()
      }
      :make(job) => if work.get(job) is some(made) { session.add_clip(made, sound_of(made)) }
      :fail_job(job) => if work.get(job) is some(failed) and session.add_failure(failed) {
        due.clear()
      }
      :play => {
        expected = copy due.first_items(if session.awaited is none { 2 } else { 0 })
        expect session.play_piece() == expected
        due.remove_range(0, expected.size)
      }
    }
  }
}

test "once the voice has nothing left to do, no choice has to wait" (
  events: List<Event>,
  last_choice: Choice,
) {
  var session = Session.new(parse(hub), allowance: 2, max_guesses: 99)
  for event in events {
    match event {
      :choose(choice) => session.choose(choice)
      :hush => session.hush()
      :make(job) => if session.voice_work([], 3).get(job) is some(made) {
        session.add_clip(made, [1])
      }
      :play => _ = session.play_piece()
      :fail_job(_) => {}  // A prompt that failed is only tried again when it's asked for.
    }

    if session.is_over { return }
  }

  while session.voice_work([], 1) is [next] { session.add_clip(next, [1]) }
  session.choose(last_choice)
  expect session.awaited is none
}
