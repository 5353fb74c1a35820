// What the learner sees. It never includes a cue's text, which would give the word away.
import ./keyboard
import ./session { Session }

pub fn show_help() { print(keyboard.help) }

pub fn show_cue(session: Session) {
  position = session.position
  step = session.exercise.steps[position.step]
  speed = if position.speed is :normal { "" } else { ", {position.speed.name}" }
  wait = if session.awaited is none { "" } else { " (one moment)" }

  print("")
  for line in step.shown { print(line) }
  print("Cue {position.cue + 1} of {step.cues.size}{speed}{wait}")
}

pub fn show_failure(reason: LogLine) { print("The voice failed: {reason}. Press r to try again.") }

// A terminal that's reading single keys needs CR LF, even if the lines reach it by way of tee.
fn print(line: Str) {
  has_terminal = Terminal.is_terminal(:input) or Terminal.is_terminal(:output)
  Console.print(if has_terminal { "{line}\r" } else { line })
}
