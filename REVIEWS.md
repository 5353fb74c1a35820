# Reviews
Bugs 1, 3, 6 and 7 have been fixed, and 5 is now a limit of rule 3. Of the questions, those about
keys from before a session and about adding to any existing file led to rules 11 and 12. The owner has
settled that everything else stays as it is, which leaves bugs 2, 4 and 8.

## 2027-01-08, at 4004bbc
I ran the built program with a real-time player that kept its input. These were all right:
- The lead-in ticket's seven cases, the option's edges, and the longest cue at the highest rate.
- 40 sessions of random keys and options with a voice that sometimes fails, checking the sound that
  the player got against the list, and the answers against the results.
- Voices and players that hang or fail, a closed terminal, repeated SIGHUP or SIGTERM, and stray Escs.
- Files that are linked, locked, moved or replaced in use, and 12 sessions that share them.
- Odd cue text, a 2 MB cue, 100,000 steps, and piping the program into itself.

No real speaker or synthesizer was tried. The rules' numbers are those in NOTES.md.

### Bugs, worst first
**1. Stopping a guess can make the requested cue fail, and every cue after it.** This voice makes one
cue at a time, and frees its lock when it exits or gets SIGTERM:

    #!/bin/bash
    mkdir lock || exit 1
    trap 'rmdir lock' EXIT
    sleep 1; head -c 1000 /dev/zero

Run this exercise with `--rate 1000 --jobs 1`, as README.md advises for such a voice. Press `s` at
1.6 s, while a guess is being made, then `r` at 4 s and `m` at 6 s.

    step toast
      cue tuh
      cue toast
    step coffee
      wait 2s
      cue kuh
      cue coffee

- *Right:* all three play, as they do with `--guesses 0`. By rule 3, a requested cue never fails
  because of a guess, and this voice does all that README.md asks of one.
- *Seen:* each gets `The voice failed: it exited with 1`, and so does the next session's first cue,
  since `lock` is still there. A voice that waits for its lock times out instead. One that locks by
  `flock` is fine. One that removes a temporary file on exit left four behind in a 3 s session.

**2. A second Ctrl-C loses the cue's row, without a word.** Use one step with a 3 s cue, and
`--rate 1000 --allowance 1s --results r.csv < /dev/null`. Press Ctrl-C at 1.5 s and at 1.8 s.
- *Right:* the cue is listed as `cut short`, as it is after one Ctrl-C. Rules 6 and 8 say so, and
  NOTES.md excuses only SIGKILL and a power cut.
- *Seen:* the list has no row, though the result has help 1. The same happens at the default allowance
  if the player has stalled and SIGINT comes twice, 1.5 s apart. If the keys are read from a terminal,
  Ctrl-C is a key, and pressing it twice is safe.

**3. After the program is suspended and resumed, no key works until Enter.** In bash on a terminal,
run one step with `wait 2s` and three cues. Send SIGTSTP or SIGSTOP at 0.5 s, type `fg` at 0.8 s, press
`h` at 1.2 s, and press Enter at 8 s. It takes a signal from outside, since Ctrl-Z is ignored.
- *Right:* no hint follows the hush, by rule 7. NOTES.md allows for the program being suspended.
- *Seen:* the `h` is echoed, and all three hints play. With `y` in its place, they play too, and a word
  that was found unaided is saved as `said it,3,7.9`. A `k` during a cue lets all of that cue play.

**4. A list that was cut short inside quotes swallows later sessions' rows.** Play
`cue Good morning, Ann`, and cut the list off after `"Good morn`, as a power cut might. Then run two
sessions that each play `tuh`.
- *Right:* only the torn row is lost, as NOTES.md says, or else the program warns of the damage.
- *Seen:* both exit with 0, but their rows are inside the open quote. Python's CSV reader finds one
  row, with the other two in its `text` cell. They can still be got back with a text editor.

### For the owner to decide
I saw each of these. They may be deliberate, but could hurt a user.
- **`m` during a lead-in passes over a hint that was never heard.** With `wait 2s` and `--lead-in 2s`,
  `m` at 3 s plays cue 2, though the learner has heard only silence. That may be the whole word, and
  the help is saved as 2. Should it play cue 1?
- **A word that's said during a lead-in can be scored as helped.** With `wait 2s` and
  `--lead-in 300ms`, `y` at 2.2 s comes before any sound. But the player already has 80 ms of the cue,
  so the help is 1. A longer allowance widens that window.
- **A lead-in can't wake a speaker through examples/alsa-player.py,** the only player supplied. It
  sends the device zeros all through each silence, so the option only delays the cue.
- **Any existing file is added to, with no warning.** Swapping `--log` and `--results` for one session
  puts each kind of row under the other's header. `--log lunch.txt` adds a row to that other exercise.
- **`2>&1 | tee session.txt` shows the voice's messages.** If it prints its text, the guesses give
  away this word and the next before they're played.
- **A pipe gets the header again at each save,** as with `--log >(cat > cues.csv)`.
- **Already in NOTES.md:** SIGKILL loses the current cue and result, a held `y` saves `said it` with
  help 0 for steps that were never tried, and a voice that makes one cue at a time can give a late
  hint without `--jobs 1` (1 s late with `--jobs 8`).

## 2027-01-08, second review, at 91cbeb7
The code is the same, so the four bugs above are still open. I ran the built program where that review
didn't. These were all right:
- The guesses for four steady habits, 81 guesses at once, and those with only 64 open files allowed.
- 4,000 keys in 40 s, with no open file or child left over, and a million piped answers, in 3 s.
- Keypad, mouse, paste and control keys, a held key with no use during a wait, and a resized terminal.
- Closed or full standard streams, `nohup`, an ignored SIGCHLD, a limit on file size, a suspension
  that outlasts `--timeout`, and stopping a voice that has its own process group.
- Exercises in UTF-16 or Latin-1, or with bare CRs, which are refused, and keywords used as text.
- The sound that examples/alsa-player.py gives ALSA's `file` device, byte for byte at three rates.

No real speaker or synthesizer was tried. Every case below uses `--rate 1000`.

### Bugs, worst first
**5. If the voice is a client of a server, the requested cue waits for guesses, and can fail.** The
voice sends its text over a socket and writes out the reply. The server takes requests in order, needs
1 s for each, and finishes one even if its client has gone. Run bug 1's exercise, and press `s` about
0.35 s into the first cue.
- *Right:* the slow cue plays 1 s later, as it does with `--guesses 0`. By rule 3, it never waits for a
  guess or fails because of one, and this voice does all that README.md asks. If the rule can't be
  kept for such a voice, the user needs to be told.
- *Seen:* it plays after 2.8 s, or 1.7 s with `--jobs 1`. With `--timeout 1500ms` it never plays, and
  the learner gets `The voice failed: it took too long`. With `--jobs 8`, `mss` waited 5.6 s.

**6. With `--jobs 1`, two runs of the voice overlap, and the likeliest cues are never prepared.** This
voice makes one cue at a time, and holds a model in memory:

    #!/bin/bash
    exec 9> lock; flock -n 9 || { echo "busy: $(cat) $2" >> busy.txt; exit 1; }
    python3 -c 'import time; model = b"x" * (300 << 20); time.sleep(1)'
    head -c 1000 /dev/zero

Run three steps with `--jobs 1`, each with two cues of its own and no `wait`. Press `y` at 4.3 s, while
the first cue is being made at 80%, and `m` at 11 s.
- *Right:* the next cue plays at once, as it does if the voice waits for its lock. There were over 6 s
  to prepare it, and `--jobs 1` is README.md's advice for such a voice.
- *Seen:* `(one moment)` and 1.2 s of silence, in five runs out of five. busy.txt shows that the two to
  five likeliest guesses were refused just after the `y`. They aren't guessed at again.

**7. A voice that keeps its messages with `tee` fails at random.** Run 100 steps of one cue each, with
`--guesses 0` and this voice, and press `y` every 0.25 s.

    #!/bin/bash
    exec 2> >(tee -a voice.log >&2)
    sleep 0.1; head -c 100 /dev/zero

- *Right:* all 100 play, as they do with `exec 2>> voice.log`. The voice writes all of its sound and
  exits with 0. NOTES.md fails a voice that leaves a process running, but this `tee` ends by itself
  when the voice does, and the same voice should get the same verdict each time.
- *Seen:* `The voice failed: it left a process running` for 2 cues on an idle machine, and for 18 with
  other sessions running.

**8. A frozen screen stops the cue and ends the session, if the player prints messages.** Use a player
that shows its progress on standard error, and a 3 s cue. Run on a terminal with `< /dev/null`, and
press Ctrl-S at 1 s and Ctrl-Q at 8 s.
- *Right:* the cue is heard, as it is with a quiet player. NOTES.md says that a frozen screen holds up
  only the program's exit, and README.md doesn't ask a player to be quiet.
- *Seen:* the sound stops at 700 of 3,000 samples, and the session ends with exit code 1 and `the
  player isn't confirming what it plays`. If the keys are read from the terminal, Ctrl-S is harmless,
  but stopping its output by `tcflow` ends the session in the same way.

### For the owner to decide
I saw each of these too.
- **A key that's typed before a session begins answers its first word.** Run two exercises, one after
  the other, from a script. Tap `y` twice, 0.1 s apart, during the first one's last cue. The second
  one's first word is saved as `said it,0,0.0`, which reads as found unaided. Should a terminal's
  earlier keys be dropped?
- **A moment's fault in the voice uses up every guess.** A voice that was down for 0.3 s failed all
  eight in about 10 ms. An `m` 3 s later and an `s` 6 s later each waited for the voice, though it had
  been idle. NOTES.md allows this. Should a failed guess get another try?
- **A voice that starts its own server on first use never works.** Each cue gets `it left a process
  running`, even if that process is fully detached. NOTES.md has the rule, but README.md doesn't.
- **A remark after a cue is spoken.** `cue kuh # as in coffee` sends all of that to the voice, which
  gives the word away in the first hint.
- **Ctrl-C and `q` do nothing while the list is locked at the start.** The terminal is blank for 10 s,
  until the program gives up.
- **`--guesses` only reaches three choices ahead,** which no page says. With 50 steps of one cue,
  `--guesses 50` prepares eight.
