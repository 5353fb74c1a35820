# Reviews

## 2027-01-08, at 4004bbc
I ran the built program with a real-time player that kept its input. These were all right:
- The lead-in ticket's seven cases, the option's edges, and the longest cue at the highest rate.
- 40 sessions of random keys and options with a voice that sometimes fails, checking the sound that
  the player got against the list, and the answers against the results.
- Voices and players that hang or fail, a closed terminal, repeated SIGHUP or SIGTERM, and stray Escs.
- Files that are linked, locked, moved or replaced in use, and 12 sessions that share them.
- Odd cue text, a 2 MB cue, 100,000 steps, and piping the program into itself.

No real speaker or synthesizer was tried. The rules' numbers are those in NOTES.md.

### Bugs, worst first
**1. Stopping a guess can make the requested cue fail, and every cue after it.** This voice makes one
cue at a time, and frees its lock when it exits or gets SIGTERM:

    #!/bin/bash
    mkdir lock || exit 1
    trap 'rmdir lock' EXIT
    sleep 1; head -c 1000 /dev/zero

Run this exercise with `--rate 1000 --jobs 1`, as README.md advises for such a voice. Press `s` at
1.6 s, while a guess is being made, then `r` at 4 s and `m` at 6 s.

    step toast
      cue tuh
      cue toast
    step coffee
      wait 2s
      cue kuh
      cue coffee

- *Right:* all three play, as they do with `--guesses 0`. By rule 3, a requested cue never fails
  because of a guess, and this voice does all that README.md asks of one.
- *Seen:* each gets `The voice failed: it exited with 1`, and so does the next session's first cue,
  since `lock` is still there. A voice that waits for its lock times out instead. One that locks by
  `flock` is fine. One that removes a temporary file on exit left four behind in a 3 s session.

**2. A second Ctrl-C loses the cue's row, without a word.** Use one step with a 3 s cue, and
`--rate 1000 --allowance 1s --results r.csv < /dev/null`. Press Ctrl-C at 1.5 s and at 1.8 s.
- *Right:* the cue is listed as `cut short`, as it is after one Ctrl-C. Rules 6 and 8 say so, and
  NOTES.md excuses only SIGKILL and a power cut.
- *Seen:* the list has no row, though the result has help 1. The same happens at the default allowance
  if the player has stalled and SIGINT comes twice, 1.5 s apart. If the keys are read from a terminal,
  Ctrl-C is a key, and pressing it twice is safe.

**3. After the program is suspended and resumed, no key works until Enter.** In bash on a terminal,
run one step with `wait 2s` and three cues. Send SIGTSTP or SIGSTOP at 0.5 s, type `fg` at 0.8 s, press
`h` at 1.2 s, and press Enter at 8 s. It takes a signal from outside, since Ctrl-Z is ignored.
- *Right:* no hint follows the hush, by rule 7. NOTES.md allows for the program being suspended.
- *Seen:* the `h` is echoed, and all three hints play. With `y` in its place, they play too, and a word
  that was found unaided is saved as `said it,3,7.9`. A `k` during a cue lets all of that cue play.

**4. A list that was cut short inside quotes swallows later sessions' rows.** Play
`cue Good morning, Ann`, and cut the list off after `"Good morn`, as a power cut might. Then run two
sessions that each play `tuh`.
- *Right:* only the torn row is lost, as NOTES.md says, or else the program warns of the damage.
- *Seen:* both exit with 0, but their rows are inside the open quote. Python's CSV reader finds one
  row, with the other two in its `text` cell. They can still be got back with a text editor.

### For the owner to decide
I saw each of these. They may be deliberate, but could hurt a user.
- **`m` during a lead-in passes over a hint that was never heard.** With `wait 2s` and `--lead-in 2s`,
  `m` at 3 s plays cue 2, though the learner has heard only silence. That may be the whole word, and
  the help is saved as 2. Should it play cue 1?
- **A word that's said during a lead-in can be scored as helped.** With `wait 2s` and
  `--lead-in 300ms`, `y` at 2.2 s comes before any sound. But the player already has 80 ms of the cue,
  so the help is 1. A longer allowance widens that window.
- **A lead-in can't wake a speaker through examples/alsa-player.py,** the only player supplied. It
  sends the device zeros all through each silence, so the option only delays the cue.
- **Any existing file is added to, with no warning.** Swapping `--log` and `--results` for one session
  puts each kind of row under the other's header. `--log lunch.txt` adds a row to that other exercise.
- **`2>&1 | tee session.txt` shows the voice's messages.** If it prints its text, the guesses give
  away this word and the next before they're played.
- **A pipe gets the header again at each save,** as with `--log >(cat > cues.csv)`.
- **Already in NOTES.md:** SIGKILL loses the current cue and result, a held `y` saves `said it` with
  help 0 for steps that were never tried, and a voice that makes one cue at a time can give a late
  hint without `--jobs 1` (1 s late with `--jobs 8`).
