fn prompts(words: Str) -> List<Prompt> { words.words().map(word => prompt(word)) }

// A session whose first cue is ready, so that only these guesses are left to make.
fn guessing(words: Str) -> Session {
  var session = drinks()
  session.add_clip(prompt("k"), [1])
  session.guesses = prompts(words)
  session
}

test "the likeliest guesses get the jobs" {
  var session = guessing("a b c")
  expect session.work_for(jobs: 2) == prompts("a b")
}

test "an awaited prompt has the voice to itself" {
  var session = Session { ..drinks(), guesses: prompts("a b"), jobs: each(1, 2, 9) }
  expect session.voice_work(prompts("a b"), 2) == prompts("k")
}

test "a guess that's under way goes on for as long as it's wanted" {
  var session = guessing("a b c")
  expect session.voice_work(prompts("z c"), 2) == prompts("c")

  // The stopped run keeps its job until it has gone.
  expect session.voice_work(prompts("c"), 2) == prompts("c")
  expect session.voice_work(prompts("c"), 1) == prompts("c a")
}

test "the coming hint takes a running guess's job, and has only one" {
  (jobs, expected) = each((1, "kuh"), (9, "kuh a"))
  var session = Session { ..timed(), guesses: prompts("a kuh"), jobs }
  expect session.voice_work(prompts("a"), 1) == prompts(expected)
}

test "a guess isn't made again, whether it worked or failed" {
  var session = guessing("a b c")
  session.add_clip(prompt("a"), [1])
  expect not session.add_failure(prompt("b"))
  expect session.work_for(jobs: 2) == prompts("c")
}

test "a request that was crowded out waits for the other runs to go, even if it's repeated" {
  var session = drinks()
  session.add_crowding(prompt("k"))
  expect session.voice_work([], 1) == []
  session.choose(:repeat, began)
  expect session.voice_work([], 1) == []
  expect session.voice_work([], 0) == prompts("k")
  expect session.voice_work(prompts("k"), 1) == prompts("k")
}

test "the coming hint is tried beside the guesses, then alone, and then not until it's due" {
  var session = timed()
  session.add_clip(prompt("kuh"), [1])
  session.add_crowding(prompt("coff"))  // It's only a guess so far.
  session.choose(:repeat, began)
  expect session.work_for(jobs: 2) is [first, _] and first == prompt("coff")
  session.add_crowding(prompt("coff"))
  expect session.work_for(jobs: 2) == [prompt("coff")]
  expect not session.add_failure(prompt("coff"))
  expect not session.work_for(jobs: 9).has(prompt("coff"))

  _ = session.play_piece()
  session.begin_wait(began)
  expect session.give_due_hint(began + 2s) and session.work_for(jobs: 2) == [prompt("coff")]
}

test "a hint that's being made alone has guesses beside it again after a choice" {
  var session = timed()
  session.add_crowding(prompt("kuh"))
  expect session.voice_work([], 0) == prompts("kuh")
  expect session.voice_work(prompts("kuh"), 1) == prompts("kuh")
  session.choose(:no, began)
  expect session.voice_work(prompts("kuh"), 1) is [first, _] and first == prompt("kuh")
}
