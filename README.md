# Practice Prompts Without the Wait

Plays the spoken cues of a therapist's branching exercise, from a first sound to the whole word. The
voice is slow, so the cues that the learner's recent choices make likely are prepared in the
background. The player is fed a little at a time, so repeating, slowing and skipping act promptly.

## Running it
Build it with `stet build`. This try-out needs Python and ALSA's library, but no sound card:

    ALSA_DEVICE=null tmp/main examples/breakfast.txt --log tmp/cues.csv \
      --voice examples/tone-voice.py --player examples/alsa-player.py

Leave out `ALSA_DEVICE=null` to hear it. For speech in place of tones, install espeak-ng and sox and
use examples/espeak-voice.sh. That script is untried, and the player hasn't met a real sound card.

| Key | What it does |
|-|-|
| r, space | Repeats the cue |
| s | Repeats it more slowly: at 80%, and then at 60% |
| m | Gives more help, with the step's next cue |
| y, n | "I said it" and "not yet", which follow the therapist's branches |
| k | Skips the step |
| h | Hushes the cue, and stays where it is |
| q, Ctrl-C | Ends the session |

`--allowance` is the most unplayed sound that the player may hold, and so the most of an old cue that
can follow a key. It's 200ms by default, and should be more than the player's own latency, or the
sound stutters. If the voice can only make one cue at a time, use `--jobs 1`. `--help` has the other
options.

## An exercise
    step coffee
      show A hot, dark drink, made from beans.
      cue kuh
      cue coffee
      yes end
      no coffee

The learner sees a step's `show` lines, and hears its cues. `yes`, `no` and `skip` each name a step,
or `end`. If they're left out, `yes` and `no` lead to the following step, and `skip` goes where `yes`
does. A line that begins with `#` is a comment.

## The voice and the player
Sound is raw, with no header: mono, signed 16-bit and little-endian, at `--rate` samples a second.

- **The voice** is run as `VOICE RATE SPEED` for each cue, where SPEED is a percentage. It reads a
  line of text, writes samples and exits with 0. Its own messages could give the word away, so they
  aren't shown on a terminal. To read them, add `2> errors.txt`.
- **The player** is run once, as `PLAYER RATE`. It plays the samples that it reads without waiting
  for more. Every 10 ms or so of sound, and when it runs out, it prints a line with the number of
  samples that it has played since it started. It exits when it has played all of its input.

## The list of cues
Each session adds to the CSV file that `--log` names. A cue's result is `heard` if the player
confirmed its last sample, and `cut short` if it confirmed only some.

    time,step,cue,text,speed,result,samples_played,samples
    2027-01-07T20:46:35.674321Z,coffee,1,kuh,100,heard,9921,9921

## What's proved, and what's tested
The numbers are those of the rules in NOTES.md.

1. **Skipping.** *Proved:* each key that has been read is acted on, in order, before any more sound
   is sent. After a choice, a hush or a quit, none of the old cue is left to send. A key that comes
   after the end does nothing. *Only tested:* turning bytes into keys, that the waiting keys are
   read along with a confirmation, and that a signal stops the cue.
2. **The allowance.** *Proved:* it's rounded down to whole samples, and what has gone into the
   player's pipe is never further than that ahead of what it has confirmed. On each turn, the player
   is fed until the allowance or its pipe is full or the cue ends. *Checked at run time:* that
   the pipe takes each piece whole or not at all. The program panics if it doesn't.
3. **Priority.** *Proved:* while the learner waits for a cue, it's the voice's only job, and each
   other child is told to stop before one is started. A guess that finishes or fails doesn't cancel
   the request, or stop a cue that's playing. At most one child is started between turns of the
   keys. *Only tested:* that those children really die, how soon the cue starts, and that a request
   which failed beside a guess is made again.
4. **Heard.** *Proved:* a cue is only called heard if all of it was sent and the player's count has
   reached its last sample. A count that goes backward or past what was sent is refused. *Only
   tested:* reading the player's output as lines, and writing `heard` in the row. Nothing can check
   that its count is truthful.
5. **The right sound.** *Proved:* a clip is all that one child wrote before it exited with 0, and is
   kept under the prompt that the child was started for, and no other. A request plays the clip of
   its own text and speed, from the start, and only the latest request is ever sent. *Only tested:*
   that the speed and the text reach the child, and that each clip it finishes is collected.
6. **The list.** *Proved:* each cue that has a confirmed sample is reported once, in order, with its
   own count, and one row is made for it, whether the session ends or fails. *Only tested:* waiting
   for the player's last confirmations, what a row says, and that the rows reach the file in order.

It's also proved that no branch or choice leads outside the exercise, that each choice is added to
the habits before the guesses are made again, and that each free job is assigned an untried guess,
unless the learner is waiting. So is that the event loop never prints, and that neither of the
voice's outputs is a terminal. How the habits rank the guesses, that all the assigned ones are
started, which cue or step a choice leads to, the rest of reading an exercise, what the screen
says, the time limits and the exit codes are only tested.

The proofs don't rule out a panic or a hang, and they trust the system and Stet's library to say
truly what a pipe took and which child wrote what. The tests run the whole program on a simulated
machine, with faults and with generated key presses, and test/real_children.py runs it on a real one.
