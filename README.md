# Practice Prompts Without the Wait

Plays the spoken cues of a therapist's branching exercise, from a first sound to the whole word. The
voice is slow, so the cues that the learner's recent choices make likely are prepared in the
background. The player is fed a little at a time, so repeating, slowing and skipping act promptly.

## Running it
Build it with `stet build`. This try-out needs Python and ALSA's library, but no sound card:

    ALSA_DEVICE=null tmp/main examples/breakfast.txt --log tmp/cues.csv \
      --voice examples/tone-voice.py --player examples/alsa-player.py

Leave out `ALSA_DEVICE=null` to hear it. For speech in place of tones, install espeak-ng and sox and
use examples/espeak-voice.sh. That script is untried, and the player hasn't met a real sound card.

| Key | What it does |
|-|-|
| r, space | Repeats the cue |
| s | Repeats it more slowly: at 80%, and then at 60% |
| m | Gives more help, with the step's next cue |
| y, n | "I said it" and "not yet", which follow the therapist's branches |
| k | Skips the step |
| h | Hushes the cue, and stays where it is |
| q, Ctrl-C | Ends the session |

`--allowance` is the most unplayed sound that the player may hold, and so the most of an old cue that
can follow a key. It's 200ms by default, and should be more than the player's own latency, or the
sound stutters. `--help` has the other options.

## An exercise
    step coffee
      show A hot, dark drink, made from beans.
      cue kuh
      cue coffee
      yes end
      no coffee

The learner sees a step's `show` lines, and hears its cues. `yes`, `no` and `skip` each name a step,
or `end`. If they're left out, `yes` and `no` lead to the following step, and `skip` goes where `yes`
does. A line that begins with `#` is a comment.

## The voice and the player
Sound is raw, with no header: mono, signed 16-bit and little-endian, at `--rate` samples a second.

- **The voice** is run as `VOICE RATE SPEED` for each cue, where SPEED is a percentage. It reads a
  line of text, writes samples and exits with 0.
- **The player** is run once, as `PLAYER RATE`. It plays the samples that it reads without waiting
  for more. Every 10 ms or so of sound, and when it runs out, it prints a line with the number of
  samples that it has played since it started. It exits when it has played all of its input.

## The list of cues
Each session adds to the CSV file that `--log` names. A cue's result is `heard` if the player
confirmed its last sample, and `cut short` if it confirmed only some.

    time,step,cue,text,speed,result,samples_played,samples
    2027-01-07T20:46:35.674321Z,coffee,1,kuh,100,heard,9921,9921

## What's proved, and what's tested
These are proved of the code that decides, in src/playback.stet, src/library.stet and
src/session.stet:
- After a skip, any other choice or a hush, none of the old cue is left to send.
- The samples counted as sent are never more than the allowance ahead of those confirmed, and a piece
  is offered whenever there's room for some of the cue.
- While the learner waits for a cue, it's the only work that the voice is assigned. A guess that
  finishes makes no sound.
- A cue is only called heard if all of it was sent and the player's count has reached its last sample.

The rest is only tested: that the real pipes and children follow those decisions, turning the
allowance into samples, that each prompt gets the right sound, that the list is complete and saved,
reading the exercise and the keys, the guesses, and signals. The tests run the whole program on a
simulated machine with faults, and test/real_children.py runs it on a real one. Nothing can check
that a player's count is truthful, beyond refusing one that goes backward or past what was sent.
