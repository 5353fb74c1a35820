// The state of one practice session. It uses no ports: the runner tells it what has happened, and
// asks it what the voice and the player should be given.
part voice_work

import ./exercise { Exercise }
import ./forecast { Habits }
import ./library { Library }
import ./moves { Choice, Position, Prompt }
import ./playback { Clip, Playback, Played }
import ./visits { Answer, Result, Visit, Visits, answer_for }

// The cue that will play by itself, after `wait` of silence.
data Hint {
  position: Position,
  wait: Duration,
  silent_since: MonotonicTime? = none,
  // Whether the voice has failed to make it ahead of time. It's then left until it falls due.
  has_failed: Bool = false,
}

pub type Jobs = Int where 1 <= it <= 256

pub type Session {
  pub readonly exercise: Exercise,
  pub readonly position: Position = Position {},
  // The prompt that the learner has asked for, if it isn't ready yet.
  pub readonly awaited: Prompt? = none,
  pub readonly is_over: Bool = false,
  pub playback: Playback,
  pub readonly visits: Visits,
  hint: Hint? = none,
  library: Library = Library.new(),
  habits: Habits = Habits.new(),
  guesses: List<Prompt> = [],
  max_guesses: Size,
  jobs: Jobs,
  retry: Retry = Retry {},
}
  claim @position.is_in(@exercise)
  claim every method { @jobs == old @jobs }
  // The only prompt that's ever awaited is the one that the learner asked for last.
  claim if @awaited is some(prompt) {
    not @is_over and not @position.is_unaided and prompt == @position.prompt(@exercise)
  }
  claim every method except [add_clip] { identical(@library.clips, old @library.clips) }
  // The only hint that's ever coming is the next cue of this step, after this step's wait.
  claim if @hint is some(hint) {
    not @is_over
      and @position.at_next_cue(@exercise) == hint.position
      and @exercise.steps[@position.step].wait == hint.wait
  }
  claim every method except [choose, end, take_results] { identical(@visits, old @visits) }
  // Once the hints are off, only a choice brings them back.
  claim every method except [choose, request] {
    if old @hint is none { @hint is none }
  }
  claim every method except [begin_wait] {
    @hint?.silent_since is none or @hint?.silent_since == (old @hint)?.silent_since
  }

// Whether all that's left to send is a whole lead-in and this prompt's whole clip, or else nothing
// is being sent and the prompt is awaited. During the learner's turn, it's neither sent nor
// awaited.
spec fn Session.has_switched_to(self, prompt: Prompt) -> Bool {
  if @position.is_unaided { return @playback.unsent().is_empty() and @awaited is none }
  match @library.clips.get(prompt) {
    some(clip) => @playback.unsent() == @playback.with_lead_in(clip) and @awaited is none
    none => @playback.unsent().is_empty() and @awaited == prompt
  }
}

// Whether the cue that's being sent, if any, is the one that the learner asked for last, and counts
// toward the current visit.
pub spec fn Session.sends_only_latest(self) -> Bool {
  sending = @playback.current_position() else return true
  sending == @position
    and @playback.current_visit() == @visits.current
    and not sending.is_unaided
    and @awaited is none
    and not @is_over
}

pub spec fn Session.is_hint_coming(self) -> Bool { @hint is not none }

// Whether there's silence, if a wait is running.
pub spec fn Session.waits_only_in_silence(self) -> Bool {
  @hint?.silent_since is none
    or (@awaited is none
      and @playback.current_position() is none
      and @playback.confirmed == @playback.sent)
}

// The visits that would await a result, if the current one were given this answer.
spec fn Session.unsettled_after(self, given: Answer?, now: MonotonicTime) -> [Visit] {
  answer = given else return @visits.unsettled
  @visits.unsettled + [Visit { step: @position.step, answer, time: now - @visits.entered }]
}

// Begins by entering the first step. `allowance` and `lead_in` are in samples.
pub fn Session.new(
  take exercise: Exercise,
  allowance: Size,
  max_guesses: Size,
  jobs: Jobs,
  now: MonotonicTime,
  lead_in: Size = 0,
) -> Session {
  claim result.playback.allowance == allowance and result.playback.lead_in == lead_in
  claim result.position == Position.entering(0, result.exercise) and result.library.clips.is_empty()
  claim result.has_switched_to(result.position.prompt(result.exercise))
  claim result.jobs == jobs
  claim result.visits.current == 0 and result.hint?.silent_since is none

  var session = Session {
    exercise,
    playback: Playback.new(allowance, lead_in),
    visits: Visits.new(now),
    max_guesses,
    jobs,
  }

  session.request(Position.entering(0, session.exercise))
  session
}

pub fn Session.choose(edit self, choice: Choice, now: MonotonicTime) {
  proved require not @is_over

  // Nothing of the old cue is left to send.
  claim match (old @position).after(choice, @exercise) {
    some(next) => @position == next and @has_switched_to(next.prompt(@exercise))
    none => @is_over and @playback.unsent().is_empty() and @awaited is none
  }

  // Each answer ends one visit, even if it leads back to the same step, and no other choice does.
  claim @visits.current == old @visits.current + if choice is :yes | :no | :skip { 1 } else { 0 }
  claim @visits.unsettled == (old self).unsettled_after(answer_for(choice), now)

  // No silence from before the choice counts toward a later hint.
  claim @hint?.silent_since is none

  // Every choice counts toward the habits, and does so before the next guesses are made.
  claim Habits.add(_, choice) called and Habits.add.calls.size == 1
  claim if not @is_over {
    @guesses == @habits.likely_prompts(@position, @exercise).first_items(@max_guesses)
  }

  @hush()
  @habits.add(choice)
  if answer_for(choice) is some(answer) { @visits.leave(@position.step, answer, now) }
  match @position.after(choice, @exercise) {
    some(next) => @request(next)
    none => @is_over = true
  }
}

// Stops the cue, whether it's playing or still being made, and calls off the coming hint.
pub fn Session.hush(edit self) {
  claim @playback.unsent().is_empty() and @awaited is none and @hint is none

  @playback.stop()
  @awaited = none
  @hint = none
}

pub fn Session.end(edit self, now: MonotonicTime) {
  claim @visits.unsettled
    == (old self).unsettled_after(if old @is_over { none } else { :stopped }, now)

  @hush()
  if not @is_over { @visits.leave(@position.step, :stopped, now) }
  @is_over = true
}

fn Session.request(edit self, position: Position) {
  proved require position.is_in(@exercise) and @awaited is none and not @is_over

  @position = position
  @hint = hint_after(position, @exercise)
  @retry.is_hint_alone = false
  @guesses = @habits.likely_prompts(position, @exercise)
  @guesses.truncate(@max_guesses)
  if position.is_unaided { return }

  prompt = position.prompt(@exercise)
  match @library.clips.get(prompt) {
    some(clip) => @playback.start(position, @visits.current, clip)
    none => @awaited = prompt
  }
}

fn hint_after(position: Position, exercise: Exercise) -> Hint? {
  Hint {
    position: try position.at_next_cue(exercise),
    wait: try exercise.steps[position.step].wait,
  }
}

// Starts the wait for the coming hint, if all has gone silent and it isn't running yet.
pub fn Session.begin_wait(edit self, now: MonotonicTime) {
  claim if @hint?.silent_since is some(since) { since == ((old @hint)?.silent_since else now) }

  if @is_busy() or @playback.unplayed() > 0 { return }
  if edit @hint is some(hint) and hint.silent_since is none { hint.silent_since = now }
}

// Returns none unless a wait is running.
pub fn Session.time_until_hint(self, now: MonotonicTime) -> Duration? {
  hint = try @hint
  hint.wait - (now - try hint.silent_since)
}

// Requests the coming hint if it has fallen due, and returns whether it had.
pub fn Session.give_due_hint(edit self, now: MonotonicTime) -> Bool {
  proved require @waits_only_in_silence()

  claim result
    == (old @hint is some(hint) and hint.silent_since is some(since) and now - since >= hint.wait)
  claim if result {
    (old @position).at_next_cue(@exercise) == @position
      and @has_switched_to(@position.prompt(@exercise))
      and @hint?.silent_since is none
  } else {
    identical(self, old self)
  }

  // A hint never talks over a cue, or takes the place of one that the learner asked for.
  claim if result { not (old self).is_busy() and (old @playback).unplayed() == 0 }
  claim identical(@habits, old @habits)

  hint = @hint else return false
  remaining = @time_until_hint(now) else return false
  if remaining > 0s { return false }
  @request(hint.position)
  true
}

// Whether some of the cue that the learner asked for has yet to be sent.
pub fn Session.is_busy(self) -> Bool { @awaited is not none or @playback.is_sending() }

pub fn Session.add_clip(edit self, prompt: Prompt, take clip: Clip) {
  // A clip is kept under the prompt that it was made for, and under no other.
  claim @library.has_only_added(old @library, prompt, old clip)

  // A clip is played if it's awaited. A guess, or a cue that was skipped meanwhile, makes no sound.
  claim if old @awaited == prompt {
    @playback.unsent() == @playback.with_lead_in(old clip) and @awaited is none
  } else {
    identical(@playback, old @playback) and @awaited == old @awaited
  }

  // Making room never costs a guess its clip, or the voice could be run in a loop.
  claim every guess in @guesses {
    @library.clips.has(guess) or not (old @library).clips.has(guess)
  }

  if @awaited == prompt {
    @awaited = none
    @playback.start(@position, @visits.current, clip)
  }

  var kept = @wanted()
  if @hint_prompt() is some(hint) { kept.push(hint) }
  @library.add(prompt, clip, kept)
}

// Returns true if the learner was waiting for this prompt.
pub fn Session.add_failure(edit self, prompt: Prompt) -> Bool {
  // A guess that fails doesn't cancel the learner's request, and no failure makes a sound.
  claim result == (old @awaited == prompt)
  claim if result { @awaited is none and @hint is none } else { @awaited == old @awaited }
  claim identical(@playback, old @playback)

  @library.add_failure(prompt)
  if @hint_prompt() == prompt and edit @hint is some(hint) { hint.has_failed = true }
  if @awaited != prompt { return false }
  @awaited = none
  @hint = none
  true
}

// Returns each result whose help is now settled. `taken` has the cues that have been taken from the
// playback since the last call.
pub fn Session.take_results(edit self, taken: [Played]) -> List<Result> {
  claim identical(self, Session { ..old self, visits: @visits })
  claim @visits.current == old @visits.current
  claim result.map(each => each.visit) + @visits.unsettled == old @visits.unsettled
  claim if @playback.reported() == @playback.sent { @visits.unsettled.is_empty() }

  // Help is settled from the cues that are in the list and those that may yet be, and no others.
  claim before Visits.take_settled(tally, cues) {
    cues == (old @playback).outstanding() and tally.credited == old @visits.credited + taken + cues
  }

  claim last Visits.take_settled returned settled and result == settled

  outstanding = @playback.outstanding()
  @visits.credit(taken)
  @visits.credit(outstanding)
  @visits.take_settled(outstanding)
}
