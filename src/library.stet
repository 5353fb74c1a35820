// Keeps the clips that the voice has made, and the prompts that it has failed on.
import ./moves { Prompt }
import ./playback { Clip }

// How many clips to keep besides the wanted ones, for exercises that come back to a word.
const spare_clips = 32

pub type Library {
  // The oldest is first.
  pub readonly clips: Map<Prompt, Clip> = Map(),
  // These aren't guessed at again, or a voice that always fails would be run in a loop.
  pub readonly failed: Set<Prompt> = Set(),
}
  claim every method except [add] { identical(@clips, old @clips) }

// Whether this has `clip` under `prompt`, and each of its other clips is where `earlier` had it.
pub spec fn Library.has_only_added(self, earlier: Library, prompt: Prompt, clip: Clip) -> Bool {
  @clips.get(prompt) == clip
    and every other, kept in @clips { other == prompt or earlier.clips.get(other) == kept }
}

pub fn Library.new() -> Library { Library {} }

// To make room, this drops the oldest clips that aren't `wanted`.
pub fn Library.add(edit self, prompt: Prompt, take clip: Clip, wanted: [Prompt]) {
  claim @has_only_added(old self, prompt, old clip)
  claim every kept in wanted { @clips.has(kept) or not (old @clips).has(kept) }

  spares = @clips.keys().filter(kept => not wanted.has(kept))
  dropped = spares.first_items(max(spares.size - spare_clips, 0))
  @clips.retain((kept, _) => not dropped.has(kept))
  @clips[prompt] = clip
  @failed.swap_remove(prompt)
}

pub fn Library.add_failure(edit self, prompt: Prompt) { @failed.add(prompt) }

pub spec fn Library.is_untried(self, prompt: Prompt) -> Bool {
  not @clips.has(prompt) and not @failed.has(prompt)
}
