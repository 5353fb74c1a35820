import ./exercise { parse }
import ./samples

fn guesses(choices: [Choice], text: Str = samples.drinks) -> List<Text> {
  var habits = Habits.new()
  for choice in choices { habits.add(choice) }
  habits.likely_prompts(Position {}, parse(text))
    .map(prompt => "{prompt.text} {prompt.speed.percent}")
}

test "with no history, the next hint comes first, and then the next word" {
  expect guesses([])[..2] == ["cof 100", "t 100"]
}

test "the first guess follows the learner's habit" {
  expect guesses([:slower, :slower])[0] == "k 80"
  expect guesses([:no, :no])[0] == "a cup of 100"
  expect guesses([:skip, :skip])[0] == "m 100"
}

test "a strong habit is followed more than one choice ahead" {
  expect guesses([:more, :more, :more])[..2] == ["cof 100", "coffee 100"]
}

test "a few recent choices outweigh many old ones" {
  expect guesses(List.filled(100, Choice.slower) + List.filled(4, Choice.yes))[0] == "t 100"
}

test "a prompt is guessed once, however many ways lead to it" {
  expect guesses([], "step a\ncue x\nno a\nstep b\ncue x") == ["x 80", "x 60"]
}

test "whatever the habits, every next choice is among the guesses" (choices: List<Choice>) {
  found = guesses(choices)
  expect ["k 80", "cof 100", "t 100", "a cup of 100", "m 100"].all(prompt => found.has(prompt))
  expect not found.has("k 100")
}
