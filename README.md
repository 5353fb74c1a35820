# Practice Prompts Without the Wait

Plays the spoken cues of a therapist's branching exercise, from a first sound to the whole word. The
voice is slow, so the cues that the learner's recent choices make likely are prepared in the
background. The player is fed a little at a time, so repeating, slowing and skipping act promptly.
A step can let the learner try first and hint after each silence, and the help that each word needed
can be saved.

## Running it
Build it with `stet build`. This try-out needs Python and ALSA's library, but no sound card:

    ALSA_DEVICE=null tmp/main examples/breakfast.txt --log tmp/cues.csv --results tmp/results.csv \
      --voice examples/tone-voice.py --player examples/alsa-player.py

Leave out `ALSA_DEVICE=null` to hear it. For speech in place of tones, install espeak-ng and sox and
use examples/espeak-voice.sh. That script is untried, and the player hasn't met a real sound card.

| Key | What it does |
|-|-|
| r, space | Repeats the cue |
| s | Repeats it more slowly: at 80%, and then at 60% |
| m | Gives more help, with the step's next cue |
| y, n | "I said it" and "not yet", which follow the therapist's branches |
| k | Skips the step |
| h | Hushes the cue, and stays where it is |
| q, Ctrl-C | Ends the session |

`--allowance` is the most unplayed sound that the player may hold, and so the most of an old cue that
can follow a key. It's 200ms by default, and should be more than the player's own latency, or the
sound stutters. If the voice can only make one cue at a time, use `--jobs 1`. If it hands its work to
a server, which finishes it even after the run is stopped, use `--guesses 0`, or the cue that the
learner asks for may wait behind guesses. `--help` has the other options.

Keys that are already waiting on a terminal when a session begins are dropped, apart from a quit. All
piped input counts.

## An exercise
    step coffee
      show A hot, dark drink, made from beans.
      wait 5s
      cue kuh
      cue coffee
      yes end
      no coffee

The learner sees a step's `show` lines, and hears its cues. `yes`, `no` and `skip` each name a step,
or `end`. If they're left out, `yes` and `no` lead to the following step, and `skip` goes where `yes`
does. A line that begins with `#` is a comment.

## Letting the learner try first
Give a step one `wait` line, such as `wait 5s`, `wait 1500ms` or `wait 1m30s`, from 100ms to 10m.
The step then begins in silence, with its `show` lines and `Your turn`. After the wait, the first cue
plays. Once that has been heard, the wait runs again and the next cue plays, at the speed that the
learner has chosen. After the last cue, nothing happens until a key. In a step with no `wait`, the
first cue plays at once, and each of the others needs a key.

- The wait is all silence. It only begins once the player has finished all its sound.
- The learner can answer or ask for help at any time, which cancels the running wait. During
  `Your turn`, `r`, `s` and `m` each play the first cue, and `s` plays it at 80%.
- For a break, press `h`. No hint comes until the next choice, which is any of `r s m y n k`. The
  same goes after a message that the voice failed. No hint comes after piped input ends.
- The coming hint is prepared first, so it's on time if the voice needs less than the wait. A voice
  that makes one cue at a time needs `--jobs 1` for that.

## Waking a speaker before each cue
Wireless speakers and hearing aids doze off in a silence, and swallow the start of the next sound,
which is most of a cue such as "kuh". If the learner's cues seem to be missing their start, add
`--lead-in 300ms`, and lengthen it until a first sound comes through whole. It takes 0s to 2s, and is
0s by default.

Each cue, whether it's the first, a repeat, more help or a hint, then follows that much blank sound,
which is the same at every speed. That delays the cue by as long, so use the shortest that works.

- A hint's lead-in begins when the wait is over.
- A key stops a lead-in as promptly as it stops a cue. If the cue itself never began, it isn't listed
  and doesn't count as help.
- The list counts only the voice's samples, though the player's own count includes the lead-ins.

## The voice and the player
Sound is raw, with no header: mono, signed 16-bit and little-endian, at `--rate` samples a second.

- **The voice** is run as `VOICE RATE SPEED` for each cue, where SPEED is a percentage. It reads a
  line of text, writes samples and exits with 0. Its own messages could give the word away, so they
  aren't shown on a terminal. To read them, add `2> errors.txt`. Once it has exited, any helpers that
  it started have 1 s to end, or the cue fails. A run that's stopped, by a choice, a limit or the
  session's end, gets SIGTERM and 250 ms to clean up before it's killed. Its sound is never used.
  That can come at any moment, so a voice should catch SIGTERM before it takes a lock.
- **The player** is run once, as `PLAYER RATE`. It plays the samples that it reads without waiting
  for more. Every 10 ms or so of sound, and when it runs out, it prints a line with the number of
  samples that it has played since it started. It exits when it has played all of its input.

## The list of cues
Each session adds to the CSV file that `--log` names. A cue's result is `heard` if the player
confirmed its last sample, and `cut short` if it confirmed only some.

    time,step,cue,text,speed,result,samples_played,samples
    2027-01-07T20:46:35.674321Z,coffee,1,kuh,100,heard,9921,9921

If `--log` or `--results` names an ordinary file that isn't empty, its first line has to be that
option's header, which may have a byte order mark, quoted cells or CR LF. Otherwise the program exits
with 1, and adds nothing to either file.

## The results
With `--results FILE`, each session adds a row to that CSV file for each visit to a step, timed or
not. A branch back to the same step is a new visit. The file can't be the exercise or the list.

    session,step,answer,help,seconds
    2027-01-07T20:46:30.112345Z,coffee,said it,1,7.4

| Column | What it says |
|-|-|
| session | When the session began, in UTC |
| answer | `said it`, `not yet`, `skipped`, or `stopped` if the session ended during the visit |
| help | The highest cue of which any sound was played, even just after the answer, or 0 for none |
| seconds | The time from entering the step to the answer or the stop, rounded down to a tenth |

So `said it` with help 0 is a word that was found unaided. Only a step with a `wait` gives a fair
chance of that. A row is saved as soon as its help is known. If either file can't be saved, the
session ends and says so.

## What's proved, and what's tested
The numbers are those of the rules in NOTES.md. REVIEWS.md has the bugs that are known, which are all
in parts that aren't proved.

1. **Skipping.** *Proved:* each key that's read once the session has begun is acted on, in order,
   before any more sound is sent. After a choice, a hush or a quit, none of the old cue is left to
   send. A key that comes after the session's end does nothing. *Only tested:* that keys are read at
   once, without Enter, and are recognized, and that a signal stops the cue.
2. **The allowance.** *Proved:* the sound that has been sent to the player is never more than the
   allowance ahead of what it has confirmed. The program doesn't wait while it has sound to send and
   the allowance and the player's pipe have room. *Checked on every write:* that the pipe takes a
   piece of sound whole or not at all. The program crashes if it doesn't.
3. **Priority.** *Proved:* while the learner waits for a cue, it's the voice's only job, and every
   other run of the voice is told to stop first. A guess that finishes or fails doesn't cancel the
   request, or stop a cue that's playing. Keys get a turn between the starts of any two runs. *Only
   tested:* that the stopped runs really end, how soon the cue starts, and that a request which
   failed beside a guess is made again. *Not covered:* work that a voice has handed to a server.
4. **Heard.** *Proved:* a cue is only called heard if all of it was sent and the player's count has
   reached its last sample. A count that goes backward or past what was sent is refused. *Only
   tested:* reading the player's output as lines. Nothing can check that its count is truthful.
5. **The right sound.** *Proved:* a cue's sound is all that one successful run of the voice wrote, and
   that run was started for the same text and speed. Only the cue that was asked for last is sent,
   from its start. *Only tested:* that the voice is given that text and speed, that it and the player
   are given `--rate`, and that a cue which nobody stops is made and played to its end.
6. **The list.** *Proved:* each cue that the player confirmed any of gets one row, in order, from its
   own count of samples. *Only tested:* waiting for the player's last confirmations.
7. **Hints.** *Proved:* a hint is only given once its step's whole wait has passed with no cue
   awaited, being sent or unconfirmed. It's the next cue of the current step, at the current speed.
   No silence from before a choice counts toward it, so none is left over from an earlier visit.
   After a hush, or the failure of a cue that was asked for, only a choice brings hints back. *Only
   tested:* that hints do come, and on time, and that a key which is waiting is read first.
8. **Results.** *Proved:* each answer ends one visit, and so does stopping the session. Each visit
   gets one row, in order. Its help is the highest of its cues that the player confirmed any of, and
   the row waits for as long as the player could confirm a higher one. *Only tested:* the seconds.
9. **The lead-in.** *Proved:* nothing is sent for a cue until it's ready. What's then sent is the
   whole lead-in, rounded down to whole samples, and the voice's unchanged sound, or the start of
   those if the cue is cut short. Every cue in the list had a whole lead-in just before it, and its
   counts leave that out. Rules 1 and 2 cover a lead-in too. *Only tested:* how soon a lead-in begins.
10. **Stopping the voice.** *Proved:* whether the session ends or fails, the voice's runs are stopped
    and waited for. *Only tested:* that they get SIGTERM and their 250 ms, and that no guess takes the
    place of one that has yet to go.
11. **Keys on a terminal.** *Proved:* of the keys that are found waiting at the start, just a quit is
    acted on, and no piped key is dropped. *Only tested:* that all the waiting keys are found, and that
    keys work after a suspension or a stray sequence.
12. **The right file.** *Checked before every save:* that the file is empty or begins with its header.
    The check itself is only tested, and another program could replace the file in the instant
    between the two.

The rows of rules 6 and 8 are proved to be made when the session ends or fails, but not if the program
is killed, as it is by SIGKILL or a second SIGINT. How a row is written out, and that the rows reach
their file in order, are only tested.

These are proved too:
- No branch or choice leads outside the exercise.
- Each choice, but no hint, counts toward the learner's habits before the next guesses are picked.
- Unless the learner is waiting, a hint that's being prepared ahead has the voice's first job. No
  other job is left free while a guess is untried, unless that hint is being made alone or a
  stopped run has yet to go. *Only tested:* that a hint is prepared ahead at all, and when it's made alone.
- The code that handles the keys and the sound never writes to the screen itself.
- The voice's output and messages never go straight to a terminal. They can still get there through
  a pipe, as with `2>&1 | tee`.

These are only tested: reading the options and the exercise, which cue or step a choice leads to, how
the habits rank the guesses, that guesses start promptly, what the screen says, the time limits and
the exit codes.

The proofs don't rule out a crash or a hang, and they trust the system and Stet's library to say
truly what a pipe took and which run of the voice wrote what. The tests run the whole program on a
simulated machine, with faults and with generated key presses, and the scripts in test/ run it on a
real one.
