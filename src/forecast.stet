// Guesses which prompts the learner will need next, from their recent choices.
import ./exercise { Exercise }
import ./moves { Choice, Position, Prompt }

// How many choices ahead to look.
const horizon = 3

// A prompt that's one choice further off counts this much, since there's more time to make it.
const discount = 0.5

// Each new choice leaves the earlier ones this much of their weight.
const fading = 0.8

// The weight of a choice that hasn't been made lately. It's never 0, so that every branch is
// prepared if there's room. Many paths add up at the next step, so `more` needs a clear lead for
// the next hint to come first.
table base_weight(choice: Choice) -> F64 {
  :more           => 0.6
  :yes or :repeat => 0.3
  :slower         => 0.2
  :no or :skip    => 0.1
}

pub type Habits { recent: Map<Choice, F64> = Map() }

pub fn Habits.new() -> Habits { Habits {} }

pub fn Habits.add(edit self, choice: Choice) {
  for _, edit weight in @recent { weight *= fading }
  @recent.get_or_insert(choice, 0.0) += 1.0
}

fn Habits.weight(self, choice: Choice) -> F64 {
  base_weight(choice) + (@recent.get(choice) else 0.0)
}

fn Habits.chance(self, choice: Choice) -> F64 {
  @weight(choice) / Choice.all.sum(each => @weight(each))
}

// Returns the other prompts that are within the horizon of `from`, the likeliest first.
pub fn Habits.likely_prompts(self, from: Position, exercise: Exercise) -> List<Prompt> {
  var scores = Map<Prompt, F64>(), reached = Map.of_pairs([(from, 1.0)])
  for _ in 0..horizon {
    reached = @one_choice_on(reached, exercise)
    for position, score in reached {
      scores.get_or_insert(position.prompt(exercise), 0.0) += score
    }
  }

  scores.swap_remove(from.prompt(exercise))
  scores.entry_list().sorted_by(entry => -entry.value).map(entry => entry.key)
}

// Shares each position's score among those that one more choice leads to.
fn Habits.one_choice_on(
  self,
  scores: Map<Position, F64>,
  exercise: Exercise,
) -> Map<Position, F64> {
  var reached = Map<Position, F64>()
  for position, score in scores {
    for choice in Choice.all {
      next = position.after(choice, exercise) else continue
      reached.get_or_insert(next, 0.0) += score * @chance(choice) * discount
    }
  }

  reached
}
