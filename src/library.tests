fn prompt(text: Str) -> Prompt { Prompt { text, speed: :normal } }
fn prompts(words: Str) -> List<Prompt> { words.words().map(word => prompt(word)) }

test "the likeliest guesses get the jobs" {
  expect Library.new().assign(none, prompts("a b c"), [], 2) == prompts("a b")
}

test "an awaited prompt has the voice to itself" {
  expect Library.new().assign(prompt("x"), prompts("a b"), prompts("a b"), each(1, 2, 9))
    == prompts("x")
}

test "a guess that's under way goes on for as long as it's wanted" {
  expect Library.new().assign(none, prompts("a b c"), prompts("z c"), 2) == prompts("c a")
}

test "the coming hint takes a running guess's job, and has only one" {
  expect Library.new().assign(none, prompts("a b"), prompts("a"), 1, prompt("b")) == prompts("b")
  expect Library.new().assign(none, prompts("a b"), prompts("a"), 9, prompt("b")) == prompts("b a")
}

test "a guess isn't made again, whether it worked or failed" {
  var library = Library.new()
  library.add(prompt("a"), [1], [])
  library.add_failure(prompt("b"))
  expect library.assign(none, prompts("a b c"), [], 2) == prompts("c")
}

test "old clips are dropped, unless they're wanted" {
  var library = Library.new()
  for number in 0..100 { library.add(prompt("{number}"), [1], prompts("0 {number}")) }
  expect library.clips.size == 2 + 32
  expect prompts("0 67 99").all(kept => library.clips.has(kept))
}
