// Decides what the voice works on. The voice just runs what it's given, and stops the rest.
part of session

// Keeps the voice clear, so that a prompt which failed beside another run is made again alone.
data Retry {
  // The latest one to fail so. While it's the only work, it waits for every other run to go.
  prompt: Prompt? = none,
  // Whether the coming hint has failed so, in which case no guess is made beside it.
  is_hint_alone: Bool = false,
}

// Returns all that the voice should be running now, in the order to start it. `running` is what
// it's working on already, and `run_count` also counts the stopped runs that have yet to go.
pub fn Session.voice_work(edit self, running: [Prompt], run_count: Size) -> List<Prompt> {
  // No guess is worked on while the learner waits.
  claim if @awaited is some(prompt) { result == [prompt] or @retry.prompt == prompt }

  // Otherwise the coming hint is first, however many runs have yet to go.
  claim if @awaited is none and @hint is some(hint) {
    prompt = hint.position.prompt(@exercise)
    result.first() == prompt
      or @retry.prompt == prompt
      or @library.clips.has(prompt)
      or hint.has_failed
  }

  // Either of those only waits if it has been crowded out, and then nothing else is worked on.
  claim if @retry.prompt is some(prompt) {
    old @retry.prompt == prompt and run_count > 0 and result.is_empty()
  }

  // The rest are untried guesses, and none of those starts unless a job is free.
  claim result.size <= @jobs and every prompt in result {
    @awaited == prompt
      or @hint_to_make() == prompt
      or (@wanted().has(prompt)
        and @library.is_untried(prompt)
        and (running.has(prompt) or run_count < @jobs))
  }

  // No job is left free while a guess could use it. A retry that is waiting keeps its job.
  claim if @awaited is none and not (@retry.is_hint_alone and @hint_to_make() is not none) {
    every guess in @wanted() {
      result.has(guess)
        or not @library.is_untried(guess)
        or @retry.prompt == guess
        or result.size + (if @retry.prompt is none { 0 } else { 1 }) == @jobs
        or (run_count >= @jobs and not running.has(guess))
    }
  }

  claim identical(self, Session { ..old self, retry: @retry })

  // Even with a job to spare, a guess would compete for the processor, or for the voice's own
  // server. Pausing it wouldn't do either, since it may hold a lock that the urgent prompt needs.
  urgent = @awaited else @hint_to_make()
  is_alone = @awaited is not none or (urgent is not none and @retry.is_hint_alone)
  guesses = if is_alone { List<Prompt>() } else { @untried_guesses(except: urgent) }

  // A guess that's under way keeps its job, or every change in the order would waste its work.
  var work = guesses.filter(guess => running.has(guess))
  if urgent is some(prompt) { work.insert(0, prompt) }
  first_new_guess = work.size
  work.append(guesses.filter(guess => not running.has(guess)))
  work.truncate(@jobs)

  if @retry.prompt is some(prompt) and work == [prompt] and run_count > 0 { return [] }
  @retry.prompt = none

  // Only a new guess waits for a stopped run's place.
  if run_count >= @jobs { work.truncate(first_new_guess) }
  work
}

fn Session.hint_prompt(self) -> Prompt? { (try @hint).position.prompt(@exercise) }

fn Session.hint_to_make(self) -> Prompt? {
  prompt = try @hint_prompt()
  if @library.clips.has(prompt) or @hint?.has_failed == true { none } else { prompt }
}

// The prompts to have ready. The current one is needed for a repeat, even if it was hushed.
fn Session.wanted(self) -> List<Prompt> { [@position.prompt(@exercise)] + @guesses }

fn Session.untried_guesses(self, except: Prompt?) -> List<Prompt> {
  claim every guess: Prompt {
    result.has(guess) == (@wanted().has(guess) and except != guess and @library.is_untried(guess))
  }

  @wanted().filter(guess => {
    except != guess and not @library.clips.has(guess) and not @library.failed.has(guess)
  })
}

// Records a failure that another run of the voice may have caused. Only a guess is blamed for it.
pub fn Session.add_crowding(edit self, prompt: Prompt) {
  claim @awaited == old @awaited and identical(@playback, old @playback)

  @retry.prompt = prompt
  if @awaited == prompt { return }
  if @hint_prompt() == prompt { @retry.is_hint_alone = true } else { @library.add_failure(prompt) }
}
