# Notes

## Open questions
- **How does a player confirm?** SPEC.md doesn't say, and aplay and its like confirm nothing. Here a
  player prints the number of samples that it has played so far, a line at a time.
- **Is a cue that was cut short "actually played"?** Here it's listed, marked `cut short`, since half
  a word is still a hint that the therapist should know about. A cue with no confirmed sample isn't.
- **What does a skip skip?** Here it's the rest of the step. Asking for the next cue of the same
  step is a choice of its own, and every choice stops the old cue just as a skip does.

## Rules that must always hold
1. Once I skip, or make any other choice, no more of the old cue is sent to the player.
2. The player never has more unplayed sound than the allowance.
3. The cue that I asked for never waits for a guess about a later one.
4. A cue is listed as heard only when the player has confirmed its last sample.
5. What I hear is the cue that I asked for, at the speed that I asked for. It's never a guess, or
   the output of a voice that failed.
6. Every cue that the player confirmed any of is listed once, in order, even if I stop the session.
