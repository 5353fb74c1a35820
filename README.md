# Practice Prompts Without the Wait

This Linux program helps someone who is relearning speech after a stroke to practice finding words.
A therapist writes an exercise, in which each word has spoken cues that range from its first sound to
the whole word. The learner reads a clue on the screen, tries to say the word, and presses single keys
to get more help or to move on. Afterward, the therapist can see which cues were played, and how much
help each word needed.

The cues are made by a *voice*, which is any program that turns text into sound, and are played by a
*player*, which is another. A voice is slow, and long silences break concentration, so this program
*guesses* which cues will be needed next, from the learner's recent choices, and has them made in the
background. It feeds the player a little at a time, so repeating, slowing and skipping act promptly.

## Running a session
This example needs Python and ALSA's library, but no sound card. Run it in a terminal, from the
project's top folder.

    stet build
    ALSA_DEVICE=null tmp/main examples/breakfast.txt --log tmp/cues.csv --results tmp/results.csv \
      --voice examples/tone-voice.py --player examples/alsa-player.py

It shows the first clue, and after five seconds it plays the first cue. Then press `y`, to say that
you found the word, and `q`, to end the session. The screen will have shown this:

    r repeat, s slower, m more help, y said it, n not yet, k skip, h hush, q quit

    A hot, dark drink, made from beans.
    Your turn

    A hot, dark drink, made from beans.
    Cue 1 of 3

    Bread that's warm, brown and crisp.
    Your turn

The cue that was played is now listed in tmp/cues.csv, and your answer is in tmp/results.csv.

Leave out `ALSA_DEVICE=null` to hear the cues. The example's voice only hums tones, so for speech,
install espeak-ng and sox and use examples/espeak-voice.sh.

| Key | What it does |
|-|-|
| r, space | Repeats the cue |
| s | Repeats it more slowly: at 80%, and then at 60% |
| m | Gives more help, with the step's next cue |
| y, n | "I said it" and "not yet", which follow the therapist's branches |
| k | Skips the step |
| h | Hushes the cue, and stays where it is |
| q, Ctrl-C, Ctrl-D | Ends the session |

If a cue isn't ready yet, the screen adds `(one moment)`, and it plays as soon as it has been made.

`--allowance` is the most unplayed sound that the player may hold, and so the most of an old cue that
can follow a key. It's 200ms by default, and should be more than the player's own latency, or the
sound stutters. `--guesses` is how many later cues to have ready, and `--jobs` is how many to work on
at once. If the voice can only make one cue at a time, use `--jobs 1`. `--help` has the other options.

Keys that are already waiting on a terminal when a session begins are dropped, apart from a quit. All
piped input counts.

## Writing an exercise
An exercise is a text file, with a step for each word or phrase. examples/breakfast.txt has three.

    step coffee
      show A hot, dark drink, made from beans.
      wait 5s
      cue kuh
      cue coffee
      yes end
      no coffee

The learner sees a step's `show` lines, and hears its cues. `yes`, `no` and `skip` each name a step,
or `end`. If they're left out, `yes` and `no` lead to the following step, and `skip` goes where `yes`
does. A line that begins with `#` is a comment.

## Letting the learner try first
Give a step one `wait` line, such as `wait 5s`, `wait 1500ms` or `wait 1m30s`, from 100ms to 10m.
The step then begins in silence, with its `show` lines and `Your turn`. After the wait, the first cue
plays. Once that has been heard, the wait runs again and the next cue plays, at the speed that the
learner has chosen. After the last cue, nothing happens until a key. In a step with no `wait`, the
first cue plays at once, and each of the others needs a key.

- The wait is all silence. It only begins once the player has finished all its sound.
- The learner can answer or ask for help at any time, which cancels the running wait. During
  `Your turn`, `r`, `s` and `m` each play the first cue, and `s` plays it at 80%.
- For a break, press `h`. No hint comes until the next choice, which is any of `r s m y n k`. The
  same goes after a message that the voice failed. No hint comes after piped input ends.
- The coming hint is prepared first, so it's on time if the voice needs less than the wait. A voice
  that makes one cue at a time needs `--jobs 1` for that.

## Waking a speaker before each cue
Wireless speakers and hearing aids doze off in a silence, and swallow the start of the next sound,
which is most of a cue such as "kuh". If the learner's cues seem to be missing their start, add
`--lead-in 300ms`, and lengthen it until a first sound comes through whole. It takes 0s to 2s, and is
0s by default. It doesn't help with the example's player, as "Known limits" explains.

Each cue, whether it's the first, a repeat, more help or a hint, then follows that much blank sound,
which is the same at every speed. That delays the cue by as long, so use the shortest that works.

- A hint's lead-in begins when the wait is over.
- A key stops a lead-in as promptly as it stops a cue. If the cue itself never began, it isn't listed
  and doesn't count as help.
- The list counts only the voice's samples, though the player's own count includes the lead-ins.

## The voice and the player
Sound is raw, with no header: mono, signed 16-bit and little-endian, at `--rate` samples a second.

- **The voice** is run as `VOICE RATE SPEED` for each cue, where SPEED is a percentage. It reads a
  line of text, writes samples and exits with 0. Its own messages could give the word away, so they
  aren't shown on a terminal. To read them, add `2> errors.txt`. Once it has exited, any helpers that
  it started have 1 s to end, or the cue fails. A run that's stopped, by a choice, a limit or the
  session's end, gets SIGTERM and 250 ms to clean up before it's killed. Its sound is never used.
  That can come at any moment, so a voice should catch SIGTERM before it takes a lock.
- **The player** is run once, as `PLAYER RATE`. It plays the samples that it reads without waiting
  for more. Every 10 ms or so of sound, and when it runs out, it prints a line with the number of
  samples that it has played since it started. That *confirms* them. It exits when it has played all
  of its input.

## The list of cues
Each session adds to the CSV file that `--log` names. A cue's result is `heard` if the player
confirmed its last sample, and `cut short` if it confirmed only some. If it confirmed none, the cue
isn't listed.

    time,step,cue,text,speed,result,samples_played,samples
    2027-01-07T20:46:35.674321Z,coffee,1,kuh,100,heard,9921,9921

If `--log` or `--results` names an ordinary file that isn't empty, its first line has to be that
option's header, which may have a byte order mark, quoted cells or CR LF. Otherwise the program exits
with 1, and adds nothing to either file.

## The results
With `--results FILE`, each session adds a row to that CSV file for each visit to a step, timed or
not. A branch back to the same step is a new visit. The file can't be the exercise or the list.

    session,step,answer,help,seconds
    2027-01-07T20:46:30.112345Z,coffee,said it,1,7.4

| Column | What it says |
|-|-|
| session | When the session began, in UTC |
| answer | `said it`, `not yet`, `skipped`, or `stopped` if the session ended during the visit |
| help | The highest cue of which any sound was played, even just after the answer, or 0 for none |
| seconds | The time from entering the step to the answer or the stop, rounded down to a tenth |

So `said it` with help 0 is a word that was found unaided. Only a step with a `wait` gives a fair
chance of that. A row is saved as soon as its help is known. If either file can't be saved, the
session ends and says so.

## Known limits
**The saved files**
- A second SIGINT ends the program at once, and loses the row of the cue that was playing. If the keys
  come from a terminal, Ctrl-C is a key and not a SIGINT, so pressing it twice is safe.
- A list that's torn inside quotes, as by a power cut, swallows later rows into that cell.
- A pipe that's given as `--log` or `--results` gets the header again at each save.

**The voice**
- A voice can't start its own server, since that counts as leaving a process running.
- If it uses a server that finishes work even after a run is stopped, the learner's cue may wait behind
  guesses. Use `--guesses 0` for such a voice.
- A `#` after a cue doesn't begin a comment, so the rest of the line is spoken.
- Guesses reach only three choices ahead, however large `--guesses` is.
- The voice's messages can reach the screen through a pipe, as with `2>&1 | tee`, and give words away.
- A run that's stopped with over 64 KB of its text still unread is killed with no time to clean up.

**The player and the lead-in**
- A player that prints messages can stall on a frozen screen, which ends the session.
- examples/alsa-player.py already fills each silence with zeros, so with it a lead-in only delays the
  cue.
- An answer late in a lead-in can count as helped, since the player already has the start of the cue.
- No real speaker has been tried, with or without a lead-in, and nor has examples/espeak-voice.sh.

## What's proved, and what's only tested
Stet's prover has checked each sentence under *Proved*, for every exercise and every order of events.
Those under *Only tested* held in the cases that the tests tried. The numbers match NOTES.md's rules.

1. **A key stops the old cue.**
   - *Proved:* Keys that have been read are acted on in order, before any more sound is sent. After a
     choice, a hush or a quit, no more of the old cue is sent.
   - *Only tested:* Keys are read at once and recognized. A signal stops the cue too.
2. **The player is never far ahead.**
   - *Proved:* The player never has more unconfirmed sound than the allowance. The program doesn't
     hold sound back while there's room for it.
   - *Checked on every write:* The player's pipe takes a piece of sound whole or not at all. The
     program crashes if it doesn't.
3. **The learner's cue comes before any guess.**
   - *Proved:* While the learner waits for a cue, the voice is given nothing else, and its other runs
     are told to stop first. A guess that finishes or fails doesn't cancel or stop the learner's cue.
   - *Only tested:* The stopped runs really end, and the cue starts promptly. A cue that failed beside
     a guess is made again.
4. **`heard` means the whole cue.**
   - *Proved:* A cue is only called heard once the player has confirmed its last sample. A count that
     goes backward, or past what was sent, is refused.
   - *Only tested:* The player's output is split into lines correctly. Nothing can check that its
     count is truthful.
5. **The learner hears the cue that they asked for.**
   - *Proved:* Only the latest cue is sent, from its start. Its sound is all that one successful run of
     the voice wrote, and that run was started for the same text and speed.
   - *Only tested:* The voice receives that text and speed, and both programs receive `--rate`. A cue
     that nobody stops is made and played to its end.
6. **The list is complete.**
   - *Proved:* Each cue that the player confirmed any of gets one row, in order, even if the session
     fails. That doesn't cover a program that's killed.
   - *Only tested:* The program waits for the player's last confirmations. The rows are written out
     correctly, and reach the file in order.
7. **A hint never comes early.**
   - *Proved:* A hint only comes after the whole wait has passed in silence, and each choice starts
     the wait afresh. It's the current step's next cue, at the current speed. After a hush, or a
     message that the voice failed, only a choice brings hints back.
   - *Only tested:* Hints do come, and on time. A key that's waiting is read first.
8. **The results are fair.**
   - *Proved:* Each answer ends one visit to a step, and so does stopping the session. Unless the
     program is killed, each visit gets one row, in order. Its help is the highest cue that the player
     confirmed any of.
   - *Only tested:* The seconds are right, and the rows reach the file as in rule 6.
9. **Each cue has its whole lead-in.**
   - *Proved:* Nothing is sent until a cue is ready. Then its lead-in is sent, and the voice's sound
     follows unchanged. The list's counts leave the lead-in out. Rules 1 and 2 cover lead-ins too.
   - *Only tested:* A lead-in begins promptly.
10. **A voice gets to clean up.**
    - *Proved:* Whether the session ends or fails, the voice's runs are stopped and waited for.
    - *Only tested:* A stopped run gets SIGTERM and its 250 ms, and no guess takes its job until it
      has gone.
11. **An earlier key doesn't answer a word.**
    - *Proved:* Of the keys that are found waiting on a terminal at the start, only a quit counts. No
      piped key is dropped, but a key that comes after the session's end does nothing.
    - *Only tested:* All the waiting keys are found. Keys work after the program has been suspended, or
      the terminal has sent a stray sequence.
12. **Rows only go into the right file.**
    - *Checked before every save:* The file is empty, or begins with its header. The check itself is
      only tested, and another program could replace the file in the instant before the save.

These are proved too:
- No branch or choice leads outside the exercise.
- The guesses are picked afresh after each choice, and take it into account. A hint that plays by
  itself doesn't count as a choice.
- Unless the learner is waiting, a hint that's being prepared comes before every guess. No job is
  left free while a guess is untried, unless a cue that failed is being made again alone.
- The code that handles the keys and the sound never writes to the screen itself.
- The voice's output and messages never go straight to a terminal.

Everything else is only tested. That includes reading the options and the exercise, which cue or step
a choice leads to, which guesses are likeliest, when a hint is prepared ahead, what the screen says,
the time limits and the exit codes. The proofs don't rule out a crash or a hang. They trust the system
and Stet's library to say truly what a pipe took, and what each run of the voice did.

## Changing the program
NOTES.md has the rules to keep. To check a change, run `stet prove --thorough` and then
`stet test --thorough --scripts`.

| Where | What's there |
|-|-|
| src/runner.stet | The loop that waits for the keys, the player and the voice, and the session's end |
| src/session.stet | The state of a session, and what each choice does to it |
| src/voice_work.stet, src/voice.stet | Deciding what the voice works on, and running it |
| src/playback.stet, src/player.stet | Deciding which samples to send, and sending them |
| src/keyboard.stet, src/key_parser.stet | Reading the keys, and turning them into actions |
| src/records.stet | Checking and saving the list and the results |
| src/scenes/ | Tests of the whole program on a simulated machine, sorted by rule |
| test/ | Tests of the built program, with real pipes, signals and terminals |
