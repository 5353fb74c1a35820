// How the learner's choices move them through an exercise.
import ./exercise { Exercise, Target }

pub type Choice = repeat | slower | more | yes | no | skip

pub table Speed | percent: Int {
  normal        | 100
  slow          | 80
  slowest       | 60
}

table slower_than(speed: Speed) -> Speed {
  :normal           => :slow
  :slow or :slowest => :slowest
}

// A place in an exercise. `step` and `cue` are indexes.
pub data Position {
  step: Size = 0,
  cue: Size = 0,
  speed: Speed = :normal,
  // Whether the learner is trying by themselves, in which case the cue is still to come.
  is_unaided: Bool = false,
}

// What the voice is asked to say. Positions that have the same prompt share its sound.
pub data Prompt { text: Text, speed: Speed }

pub fn Position.entering(step: Size, exercise: Exercise) -> Position {
  Position { step, is_unaided: exercise.steps[step].wait is not none }
}

// People count a step's cues from 1.
pub fn Position.cue_number(self) -> Int { @cue + 1 }

pub spec fn Position.is_in(self, exercise: Exercise) -> Bool {
  @step < exercise.steps.size and @cue < exercise.steps[@step].cues.size
}

pub fn Position.prompt(self, exercise: Exercise) -> Prompt {
  // The session's claims use this function to say which sound is the right one.
  claim result.text == exercise.steps[@step].cues[@cue] and result.speed == @speed

  Prompt { text: exercise.steps[@step].cues[@cue], speed: @speed }
}

// Returns none if the choice ends the exercise.
pub fn Position.after(self, choice: Choice, exercise: Exercise) -> Position? {
  claim if @is_in(exercise) and result is some(next) { next.is_in(exercise) }

  // A learner who asks for help stays on the word, and gets neither a smaller hint nor a faster
  // one.
  claim if @is_in(exercise) and choice is :repeat | :slower | :more {
    result is some(next)
      and not next.is_unaided
      and next.step == @step
      and next.cue >= @cue
      and next.speed.percent <= @speed.percent
  }

  // Whatever leads to a timed step, the learner gets to try it first.
  claim if choice is :yes | :no | :skip and result is some(next) {
    next.is_unaided == (exercise.steps[next.step].wait is not none)
  }

  step = exercise.steps[@step]
  match choice {
    :repeat => Position { ..self, is_unaided: false }
    :slower => Position { ..self, is_unaided: false, speed: slower_than(@speed) }
    :more => @at_next_cue(exercise) else self
    :yes => start_of(step.after_yes, exercise)
    :no => start_of(step.after_no, exercise)
    :skip => start_of(step.after_skip, exercise)
  }
}

// Returns none after the step's last cue.
pub fn Position.at_next_cue(self, exercise: Exercise) -> Position? {
  // It's the smallest hint that the learner hasn't had, on the same word and at the same speed.
  claim if result is some(next) {
    next.step == @step
      and next.speed == @speed
      and not next.is_unaided
      and next.cue == if @is_unaided { @cue } else { @cue + 1 }
  }

  if @is_unaided { return Position { ..self, is_unaided: false } }
  if @cue + 1 >= exercise.steps[@step].cues.size { return none }
  Position { ..self, cue: @cue + 1 }
}

fn start_of(target: Target, exercise: Exercise) -> Position? {
  match target {
    :step(step) => Position.entering(step, exercise)
    :end => none
  }
}
