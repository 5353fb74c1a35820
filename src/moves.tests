import ./exercise { parse }
import ./samples

fn prompt_after(choices: [Choice]) -> Text? {
  drinks = parse(samples.drinks)
  var position = Position {}
  for choice in choices { position = try position.after(choice, drinks) }
  prompt = position.prompt(drinks)
  "{prompt.text} {prompt.speed.percent}"
}

test "more help goes from the first sound to the whole word, and stays there" {
  expect prompt_after([]) == "k 100"
  expect prompt_after([:more]) == "cof 100"
  expect prompt_after([:more, :more]) == "coffee 100"
  expect prompt_after([:more, :more, :more]) == "coffee 100"
}

test "a slower speed lasts until the next step" {
  expect prompt_after([:slower, :repeat]) == "k 80"
  expect prompt_after([:slower, :more, :slower, :slower]) == "cof 60"
  expect prompt_after([:slower, :more, :yes]) == "t 100"
}

test "each answer follows its branch" {
  expect prompt_after([:yes]) == "t 100"
  expect prompt_after([:no]) == "a cup of 100"
  expect prompt_after([:skip]) == "m 100"
  expect prompt_after([:skip, :skip]) is none
}

test "during the learner's turn, each request for help gives the first cue" {
  timed = parse(samples.timed)
  turn = Position.entering(0, timed)
  expect turn.after(each(:repeat, :more), timed) == Position {}
  expect turn.after(:slower, timed) == Position { speed: :slow }
}

test "only a timed step begins with the learner's turn, even when it's entered from itself" {
  timed = parse(samples.timed)
  helped = Position { cue: 2, speed: :slow }
  expect helped.after(:no, timed) == Position { is_unaided: true }
  expect helped.after(:yes, timed) == Position { step: 1 }
}
