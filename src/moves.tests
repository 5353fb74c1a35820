import ./exercise { parse }
import ./samples

fn prompt_after(choices: [Choice]) -> Text? {
  drinks = parse(samples.drinks)
  var position = Position {}
  for choice in choices { position = try position.after(choice, drinks) }
  prompt = position.prompt(drinks)
  "{prompt.text} {prompt.speed.percent}"
}

test "more help goes from the first sound to the whole word, and stays there" {
  expect prompt_after([]) == "k 100"
  expect prompt_after([:more]) == "cof 100"
  expect prompt_after([:more, :more]) == "coffee 100"
  expect prompt_after([:more, :more, :more]) == "coffee 100"
}

test "a slower speed lasts until the next step" {
  expect prompt_after([:slower, :repeat]) == "k 80"
  expect prompt_after([:slower, :more, :slower, :slower]) == "cof 60"
  expect prompt_after([:slower, :more, :yes]) == "t 100"
}

test "each answer follows its branch" {
  expect prompt_after([:yes]) == "t 100"
  expect prompt_after([:no]) == "a cup of 100"
  expect prompt_after([:skip]) == "m 100"
  expect prompt_after([:skip, :skip]) is none
}
