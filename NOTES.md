# Notes

## Open questions
- Should a voice's helpers get their second even past `--timeout`? For now the limit covers them too,
  as part of the time for one cue.

## Rules that must always hold
1. Once I skip, or make any other choice, no more of the old cue is sent to the player.
2. The player never has more unplayed sound than the allowance.
3. The cue that I asked for never waits for a guess about a later one to be made, and never fails or
   stops because of one. A voice that hands its work to a server, which finishes it even after the
   run is stopped, is beyond this rule.
4. A cue is listed as heard only when the player has confirmed its last sample.
5. What I hear is the cue that I asked for, at the speed that I asked for. It's never a guess, or
   the output of a voice that failed.
6. Every cue that the player confirmed any of is listed once, in order, even if I stop the session.
7. A hint never comes before I've had the whole wait in silence, nor for a visit that I've left, nor
   between a hush and my next choice.
8. Each visit gets exactly one result, in order, and its help is exactly the highest cue that the
   list has for that visit.
9. Every cue that I hear has its whole lead-in just before it, and the voice's sound is unchanged.
   With no lead-in, the player is sent nothing but the voice's sound.
10. A voice that cleans up promptly when it's asked to stop still works afterward, whatever I press.
11. On a terminal, no choice from before my session answers a word, and keys still work after a
    suspension or stray sequence.
12. No row is added to a file that began with something other than that row's header.

## Other rules
- A player confirms by printing the number of samples that it has played so far, a line at a time.
- A cue that was stopped is listed as `cut short`. A cue with no confirmed sample isn't listed.
- A skip skips the rest of the step. Every other choice stops the old cue just as a skip does.
- A request never waits for a guess's work. It may wait for one guess to be started, about 1 ms, and
  for the running ones to be sent SIGTERM, about 20 ms for 80 of them.
- A new list or results file gets the system's usual permissions.
- A slower speed lasts until the step is left. At the slowest speed, or the last cue, the key repeats.
- Every key press during a session counts, including those of a key that's held down. For a learner
  who holds keys, turn the system's key repeat off.
- An unfinished sequence, such as a paste with no end, is forgotten after 1 s without input. A key
  that comes sooner is taken as part of it.
- If the keys come from a terminal, a suspended program stays suspended after `bg`, until `fg`.
- A cue's text and a step's name are never shown, since they'd give the word away.
- A cue that's hushed before it's ready is still made, so that it can be repeated at once.
- Guesses come from this session's choices alone, and no sound is kept between sessions.
- Asking for a cue that isn't ready stops every other run of the voice. Guessing resumes afterward.
- A stopped run counts toward `--jobs` until it has gone, and the program's exit waits for it. Only
  guesses wait for its place. The requested cue and the coming hint start at once.
- A run that's stopped with over 64 KB of its text still unread is killed with no time to clean up.
- Helpers that outstay their second get SIGTERM and 250 ms too, and so do the runs that are under way
  if the program is killed.
- A cue starts only once the voice has made all of it, so that a word has no gaps.
- A voice fails if it exits with an error, runs past `--timeout`, leaves a process running, or writes
  nothing, half a sample or over five minutes of sound. If the learner was waiting, they're told and
  may carry on. A failed guess is silent, and is tried again only when it's asked for.
- If the cue that the learner is waiting for fails after sharing the voice with another run, even a
  stopped one, it's made once more, alone and with a new `--timeout`, before they're told.
- The session ends with exit code 1 if the voice can't be run for a cue that was asked for, if the
  screen can't be written to, if either file can't be saved or stays locked for 10 s, or if the player
  ends, closes its input, prints a bad count, or confirms nothing of its unplayed sound for the
  allowance plus 5 s. A bad exercise also gives 1, and a bad command line 2.
- A frozen screen holds up only the program's exit. It catches up with the newest 1,000 messages.
- Quitting, SIGINT, SIGTERM, SIGHUP and SIGQUIT stop the cue, and wait for the player to confirm what
  it has. So does any failure that ends the session, unless it's the player's own. At the end of
  piped input, the last cue that was asked for is played in full first.
- In both files, a text that a spreadsheet would take for a formula, such as `-ing`, gets a `'` first.
- A cue's row is saved when the player finishes with it, and has that time, in UTC. So SIGKILL or a
  power cut loses the cue that was playing, and any row that was still on its way to the disk.
- A hush during `Your turn` doesn't end the turn, so `r`, `s` and `m` still play cue 1.
- Guesses may be made beside the coming hint. The hint gets the first job, and they get the rest.
- The coming hint takes a guess's job if none is free, and is made even if it once failed as a guess.
  If it fails beside another run, it's made again at once, alone. If it fails alone, it's tried again
  when it falls due, and only then can the learner be told.
- A key that's typed before a hint falls due is acted on first, even if the program was suspended.
- A visit's help is settled once the visit is over and no sound that the player still has could raise
  it. So a result can be saved just before the list's row for the cue that it counts.
- The time spent waiting for the player's last confirmations isn't part of a stopped visit. At the end
  of piped input, the visit stops once all of its last cue has been sent to the player.
- SIGKILL or a power cut loses the result of the current visit, and any that wasn't yet saved.
- A file's header is checked again before each save. If something else has taken the file's place, the
  session ends with exit code 1.
- If `--results` and `--log` name one file that doesn't exist, it's left there, empty.
- A lead-in is sound like any other to the player. It counts toward the allowance and the player's
  confirmations, and a wait doesn't begin until all that was sent of it is confirmed.
- Whatever stops a cue stops its lead-in too. The next cue gets a whole lead-in of its own.
- A cue that got no further than its lead-in isn't listed, and is no help.
- A cue is the current one from the start of its lead-in, so `m` during it asks for the cue after.
