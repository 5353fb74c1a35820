# Notes

## Rules that must always hold
1. Once I skip, or make any other choice, no more of the old cue is sent to the player.
2. The player never has more unplayed sound than the allowance.
3. The cue that I asked for never waits for a guess about a later one to be made, and never fails or
   stops because of one. A voice that hands its work to a server, which finishes it even after the
   run is stopped, is beyond this rule.
4. A cue is listed as heard only when the player has confirmed its last sample.
5. What I hear is the cue that I asked for, at the speed that I asked for. It's never a guess, or
   the output of a voice that failed.
6. Every cue that the player confirmed any of is listed once, in order, even if I stop the session.
7. A hint never comes before I've had the whole wait in silence, nor for a visit that I've left, nor
   between a hush and my next choice.
8. Each visit gets exactly one result, in order, and its help is exactly the highest cue that the
   list has for that visit.
9. Every cue that I hear has its whole lead-in just before it, and the voice's sound is unchanged.
   With no lead-in, the player is sent nothing but the voice's sound.
10. A voice that cleans up promptly when it's asked to stop still works afterward, whatever I press.
11. On a terminal, no choice from before my session answers a word, and keys still work after a
    suspension or stray sequence.
12. No row is added to a file that began with something other than that row's header.

README.md lists the known limits, some of which are exceptions to these rules.

## Other rules

### Keys and the screen
- A slower speed lasts until the step is left. At the slowest speed, or the last cue, the key repeats.
- A hush during `Your turn` doesn't end the turn, so `r`, `s` and `m` still play cue 1.
- A cue is the current one from the start of its lead-in, so `m` during it asks for the cue after.
- Every key press during a session counts, including those of a key that's held down. For a learner
  who holds keys, turn the system's key repeat off.
- A key that's typed before a hint falls due is acted on first, even if the program was suspended.
- An unfinished sequence, such as a paste with no end, is forgotten after 1 s without input. A key
  that comes sooner is taken as part of it.
- If the keys come from a terminal, a suspended program stays suspended after `bg`, until `fg`.
- A cue's text and a step's name are never shown, since they'd give the word away.
- With a player that prints no messages, a frozen screen holds up only the program's exit. It catches
  up with the newest 1,000 messages.

### The voice
- A cue starts only once the voice has made all of it, so that a word has no gaps.
- A cue that's hushed before it's ready is still made, so that it can be repeated at once.
- Guesses come from this session's choices alone, and no sound is kept between sessions.
- Asking for a cue that isn't ready stops every other run of the voice, and guessing resumes
  afterward. The request may wait about 1 ms for a guess to be started, and for the running ones to be
  sent SIGTERM, which takes about 20 ms for 80 of them.
- The coming hint gets the first job, and takes a guess's if none is free. Guesses get the rest.
- A stopped run counts toward `--jobs` until it has gone, and the program's exit waits for it. Guesses
  wait for its place, but the requested cue and the coming hint start at once. The same SIGTERM and
  250 ms go to helpers that outstay their second, and to every run if the program is killed.
- A voice fails if it exits with an error, leaves a process running, or writes nothing, half a sample
  or over five minutes of sound. It also fails if it or its helpers run past `--timeout`. If the
  learner was waiting, they're told and may carry on.
- A failed guess is silent, and is tried again only when it's asked for or becomes the coming hint.
- If the requested cue or the coming hint fails after sharing the voice with another run, even a
  stopped one, it's made once more, alone and with a new `--timeout`, before the learner is told. A
  coming hint that fails alone is tried again when it falls due, and only then can they be told.

### The saved files
- A new list or results file gets the system's usual permissions.
- If `--results` and `--log` name one file that doesn't exist, it's left there, empty.
- In both files, a text that a spreadsheet would take for a formula, such as `-ing`, gets a `'` first.
- A cue's row is saved when the player finishes with it, and has that time, in UTC.
- A visit's help is settled once the visit is over and no sound that the player still has could raise
  it. So a result can be saved just before the list's row for the cue that it counts.
- SIGKILL or a power cut loses the rows of the cue that was playing and of the current visit, and any
  other row that had yet to reach the disk.

### The end of a session
- Quitting, SIGINT, SIGTERM, SIGHUP and SIGQUIT stop the cue, and wait for the player to confirm what
  it has. So does any failure that ends the session, unless it's the player's own. That wait isn't
  part of the stopped visit's time.
- At the end of piped input, the last cue that was asked for is played in full. The visit stops once
  all of that cue has been sent to the player.
- The session ends with exit code 1 if the voice can't be run for a cue that was asked for, if the
  screen can't be written to, or if either file can't be saved, stays locked for 10 s or is replaced
  by one without its header. It does so too if the player ends, closes its input, prints a bad count,
  or confirms nothing of its unplayed sound for the allowance plus 5 s. A bad exercise also gives 1,
  and a bad command line 2.
