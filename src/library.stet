// Keeps the clips that the voice has made, and decides which it should be making.
import ./moves { Prompt }
import ./playback { Clip }

// How many clips to keep besides the wanted ones, for exercises that come back to a word.
const spare_clips = 32

pub type Library {
  // The oldest is first.
  pub readonly clips: Map<Prompt, Clip> = Map(),
  // These aren't guessed at again, or a voice that always fails would be run in a loop.
  pub readonly failed: Set<Prompt> = Set(),
}
  claim every method except [add] { identical(@clips, old @clips) }

// Whether this has `clip` under `prompt`, and each of its other clips is where `earlier` had it.
pub spec fn Library.has_only_added(self, earlier: Library, prompt: Prompt, clip: Clip) -> Bool {
  @clips.get(prompt) == clip
    and every other, kept in @clips { other == prompt or earlier.clips.get(other) == kept }
}

pub fn Library.new() -> Library { Library {} }

// To make room, this drops the oldest clips that aren't `wanted`.
pub fn Library.add(edit self, prompt: Prompt, take clip: Clip, wanted: [Prompt]) {
  claim @has_only_added(old self, prompt, old clip)
  claim every kept in wanted { @clips.has(kept) or not (old @clips).has(kept) }

  spares = @clips.keys().filter(kept => not wanted.has(kept))
  dropped = spares.first_items(max(spares.size - spare_clips, 0))
  @clips.retain((kept, _) => not dropped.has(kept))
  @clips[prompt] = clip
  @failed.swap_remove(prompt)
}

pub fn Library.add_failure(edit self, prompt: Prompt) { @failed.add(prompt) }

// Returns all that the voice should be working on now. Any other work is to be stopped.
//
// `guesses` has the likeliest first, and `running` is what the voice is working on already.
// `hint` goes ahead of them all.
pub fn Library.assign(
  self,
  awaited: Prompt?,
  guesses: [Prompt],
  running: [Prompt],
  jobs: Size,
  hint: Prompt? = none,
) -> List<Prompt> {
  claim if awaited is some(prompt) { result == [prompt] } else { result.size <= jobs }
  claim if awaited is none and hint is not none and jobs > 0 { result.first() == hint }

  // The other jobs go to guesses that have yet to be made, and none is left idle if one remains.
  claim if awaited is none {
    every prompt in result {
      hint == prompt or (guesses.has(prompt) and @is_untried(prompt))
    }
  }

  claim if awaited is none and result.size < jobs {
    every guess in guesses { result.has(guess) or not @is_untried(guess) }
  }

  // Even with a job to spare, a guess would compete for the processor, or for the voice's own
  // server. Pausing it wouldn't do either, since it may hold a lock that the awaited one needs.
  if awaited is some(prompt) { return [prompt] }

  // A guess that's under way keeps its job, or every change in the order would waste its work.
  needed =
    guesses.filter(guess => hint != guess and not @clips.has(guess) and not @failed.has(guess))
  var assigned = needed.filter(guess => running.has(guess))
  assigned.append(needed.filter(guess => not running.has(guess)))
  if hint is some(prompt) { assigned.insert(0, prompt) }
  assigned.truncate(jobs)
  assigned
}

pub spec fn Library.is_untried(self, prompt: Prompt) -> Bool {
  not @clips.has(prompt) and not @failed.has(prompt)
}
