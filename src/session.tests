import ./exercise { parse }
import ./samples

const began = MonotonicTime.distant_past()

fn prompt(text: Str) -> Prompt { Prompt { text, speed: :normal } }

fn drinks() -> Session {
  Session.new(parse(samples.drinks), allowance: 2, max_guesses: 4, jobs: 2, now: began)
}

// Sends one piece, and has the player confirm it.
fn Session.play_piece(edit self) -> List<u16> {
  piece = copy @playback.next_piece()
  @playback.advance()
  @playback.confirm(@playback.sent)
  piece
}

// The work for a voice that's idle.
fn Session.work_for(edit self, jobs: Jobs) -> List<Prompt> {
  @jobs = jobs
  @voice_work([], 0)
}

test "the first cue is made alone, and then the guesses" {
  var session = drinks()
  expect session.work_for(jobs: 2) == [prompt("k")]
  session.add_clip(prompt("k"), [1, 2, 3])
  expect session.play_piece() == [1, 2]
  expect session.work_for(jobs: 2) == [prompt("cof"), prompt("t")]
}

test "a guess is silent until it's asked for, and then plays at once" {
  var session = drinks()
  session.add_clip(prompt("cof"), [4, 5])
  expect session.play_piece() == []
  session.choose(:more, began)
  expect session.awaited is none and session.play_piece() == [4, 5]
}

test "a choice stops the old cue, even if the new one isn't ready" {
  var session = drinks()
  session.add_clip(prompt("k"), [1, 2, 3])
  _ = session.play_piece()
  choice = each(Choice.all)
  session.choose(choice, began)
  expected: List<u16> = if choice is :repeat { [1, 2] } else { [] }
  expect session.play_piece() == expected
}

test "a cue that was skipped or hushed while it was being made stays silent" {
  var session = drinks()
  if each(true, false) { session.choose(:skip, began) } else { session.hush() }
  session.add_clip(prompt("k"), [1, 2, 3])
  expect session.play_piece() == []
}

test "a guess that failed is tried again when it's asked for" {
  var session = drinks()
  expect not session.add_failure(prompt("cof"))
  session.choose(:more, began)
  expect session.work_for(jobs: 2) == [prompt("cof")]
  expect session.add_failure(prompt("cof")) and not session.is_busy()
}

test "skipping the last step stops its cue and ends the session" {
  var session = drinks()
  session.choose(:skip, began)
  session.add_clip(prompt("m"), [1, 2, 3])
  session.choose(:skip, began)
  expect session.is_over and session.play_piece() == []
}

fn timed(max_guesses: Size = 4) -> Session {
  Session.new(parse(samples.timed), allowance: 2, max_guesses: max_guesses, jobs: 2, now: began)
}

test "entering a timed step plays nothing, even if its cue is ready" {
  var session = timed()
  session.add_clip(prompt("kuh"), [1, 2, 3])
  expect session.play_piece() == []
  session.choose(:more, began)
  expect session.play_piece() == [1, 2]
  session.choose(:no, began)
  expect session.play_piece() == [] and not session.is_busy()
}

test "a hint needs the whole wait, which begins once the last visit's sound has been played" {
  var session = timed()
  session.add_clip(prompt("kuh"), [1, 2, 3])
  session.choose(:more, began)
  session.playback.advance()
  session.choose(:no, began)
  session.begin_wait(began)
  session.playback.confirm(2)
  session.begin_wait(began + 5s)
  session.begin_wait(began + 6s)
  expect not session.give_due_hint(began + 7s - 1us)
  expect session.give_due_hint(began + 7s) and session.play_piece() == [1, 2]
}

test "after a hush or a failure, hints only come back with the next choice" {
  var session = timed()
  if each(true, false) {
    session.hush()
  } else {
    session.choose(:repeat, began)
    expect session.add_failure(prompt("kuh"))
  }

  session.add_clip(prompt("kuh"), [1])
  session.begin_wait(began)
  expect not session.give_due_hint(began + 1h)

  session.choose(:repeat, began)
  expect session.play_piece() == [1]
  session.begin_wait(began + 1h)
  expect session.give_due_hint(began + 1h + 2s) and session.awaited == prompt("coff")
}

// Each choice at the hub leads to a different prompt, and every other step leads back to it.
const hub = """
  step hub
    cue first
    cue more
    yes a
    no b
    skip c
  step a
    cue yes
    yes hub
    no hub
  step b
    cue no
    yes hub
    no hub
  step c
    cue skip
    yes hub
    no hub
  """

fn first_guess_at_hub(choices: [Choice]) -> List<Prompt> {
  var session = Session.new(parse(hub), allowance: 2, max_guesses: 4, jobs: 2, now: began)
  session.add_clip(prompt("first"), [1])
  for choice in choices { session.choose(choice, began) }
  expect session.position == Position {}
  session.work_for(jobs: 1)
}

test "whichever choice the learner has been making is prepared for first" {
  expect first_guess_at_hub([:yes, :yes]) == [prompt("yes")]
  expect first_guess_at_hub([:no, :no]) == [prompt("no")]
  expect first_guess_at_hub([:skip, :skip]) == [prompt("skip")]

  // Two different answers bring them back, so that neither becomes the habit.
  back = [Choice.no, :skip]
  expect first_guess_at_hub(List.filled(9, Choice.more) + back) == [prompt("more")]
  expect first_guess_at_hub(List.filled(9, Choice.slower) + back)
    == [Prompt { text: "first", speed: :slow }]
}

// A place in the list of the voice's work.
type Job = Int where 0 <= it < 3
type Event = choose(Choice) | hush | make(Job) | fail_job(Job) | play

// No two prompts have a sample in common.
fn sound_of(prompt: Prompt) -> Clip {
  index = samples.texts.find(prompt.text) else panic("the text is one of the exercise's")
  List.filled_by(5, at => u16(index * 100 + Int(prompt.speed) * 10 + at))
}

test "all that's played is the cue that was asked for last, from its start" (events: List<Event>) {
  var session = drinks(), due: List<u16> = sound_of(prompt("k"))
  for event in events {
    work = session.work_for(jobs: 3)
    match event {
      :choose(choice) => {
        session.choose(choice, began)
        if session.is_over { break }
        due = sound_of(session.position.prompt(session.exercise))
      }
      :hush => {
        session.hush()
        due.clear()
      }
      :make(job) => if work.get(job) is some(made) { session.add_clip(made, sound_of(made)) }
      :fail_job(job) => if work.get(job) is some(failed) and session.add_failure(failed) {
        due.clear()
      }
      :play => {
        expected = copy due.first_items(if session.awaited is none { 2 } else { 0 })
        expect session.play_piece() == expected
        due.remove_range(0, expected.size)
      }
    }
  }
}

test "once the voice has nothing left to do, no choice has to wait" (
  events: List<Event>,
  last_choice: Choice,
) {
  var session = Session.new(parse(hub), allowance: 2, max_guesses: 99, jobs: 2, now: began)
  for event in events {
    match event {
      :choose(choice) => session.choose(choice, began)
      :hush => session.hush()
      :make(job) => if session.work_for(jobs: 3).get(job) is some(made) {
        session.add_clip(made, [1])
      }
      :play => _ = session.play_piece()
      :fail_job(_) => {}  // A prompt that failed is only tried again when it's asked for.
    }

    if session.is_over { return }
  }

  while session.work_for(jobs: 1) is [next] { session.add_clip(next, [1]) }
  session.choose(last_choice, began)
  expect session.awaited is none
}

fn Session.new_results(edit self) -> List<(Answer, Int)> {
  taken = @playback.take_played()
  @take_results(taken).map(each => (each.visit.answer, each.help))
}

test "a result waits for the first sample of a higher cue, and later results wait behind it" {
  var session = timed()
  session.add_clip(prompt("kuh"), [1, 2, 3])
  session.choose(:more, began)
  session.playback.advance()
  session.choose(:no, began)
  session.choose(:skip, began)
  expect session.new_results() == []
  session.playback.confirm(1)
  expect session.new_results() == [(:not_yet, 1), (:skipped, 0)]
  session.playback.confirm(2)
  for _ in 0..2 { session.end(began) }
  expect session.new_results() == [(:stopped, 0)]
}

test "a cue that was sent but never confirmed is no help" {
  var session = timed()
  for text in ["kuh", "coff"] { session.add_clip(prompt(text), [1]) }
  session.choose(:more, began)
  _ = session.play_piece()
  session.choose(:more, began)
  session.playback.advance()
  session.end(began + 3s)
  remaining = session.playback.take_remaining()
  expect session.take_results(remaining)
    == [Result { visit: Visit { step: 0, answer: :stopped, time: 3s }, help: 1 }]
}

type Turn = choose(Choice) | send | confirm_one

// The model marks each sample with its visit and its cue, and looks only at those that are
// confirmed.
test "each visit's help is the highest cue that came out of the speaker" (turns: List<Turn>) {
  text = "step a\nwait 1s\ncue a\ncue b\ncue c\nno a\nstep b\ncue a\ncue b\nyes a\nno b"
  var session = Session.new(parse(text), allowance: 5, max_guesses: 0, jobs: 2, now: began)
  var visit = 0, stream = List<(Int, Int)>(), helps = List<Int>()
  for turn in turns {
    match turn {
      :choose(choice) => {
        session.choose(choice, began)
        if choice is :yes | :no | :skip { visit += 1 }
      }
      :send => {
        if session.awaited is some(awaited) { session.add_clip(awaited, [1, 2]) }
        for _ in session.playback.next_piece() { stream.push((visit, session.position.cue + 1)) }
        session.playback.advance()
      }
      :confirm_one => session.playback.confirm(min(session.playback.confirmed + 1, stream.size))
    }

    helps.append(session.new_results().map(each => each.1))
  }

  session.end(began)
  remaining = session.playback.take_remaining()
  helps.append(session.take_results(remaining).map(each => each.help))

  var expected = List.filled(visit + 1, 0)
  for (number, cue) in stream[..session.playback.confirmed] {
    expected[number] = max(expected[number], cue)
  }

  expect helps == expected
}
