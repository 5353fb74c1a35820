fn prompt(text: Str) -> Prompt { Prompt { text, speed: :normal } }
fn prompts(words: Str) -> List<Prompt> { words.words().map(word => prompt(word)) }

test "old clips are dropped, unless they're wanted" {
  var library = Library.new()
  for number in 0..100 { library.add(prompt("{number}"), [1], prompts("0 {number}")) }
  expect library.clips.size == 2 + 32
  expect prompts("0 67 99").all(kept => library.clips.has(kept))
}
