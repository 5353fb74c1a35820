// What the learner sees. It never includes a cue's text, which would give the word away.
import io
import queue
import tasks
import ./key_parser
import ./session { Session }

// If the screen falls further behind than this many messages, the oldest are dropped.
const max_unshown = 1000

pub shared port Unshown = queue.Queue<Text> { handle }

pub fn new_queue() -> queue.Queue<Text> { queue.Queue<Text>.new(max_unshown) }

fn unshown(take request: queue.Request<Text>) -> queue.Response<Text> { Unshown.handle(request) }

// Runs `work`, and prints what it shows. Another task does the printing, so that a frozen screen
// holds up neither the sound nor the keys. If a print fails, `work` is canceled.
pub fn with_screen<E>(work: fn() fails E | io.Error) {
  _ = tasks.all(
    () => {
      work()
      queue.close(unshown)
    },
    () => while queue.pop(unshown) is :ok(text) {
      io.write_stdout(text) catch io.Error { reason: :canceled, .. } {}
    },
  )
}

pub fn show_help() { show([key_parser.help]) }

pub fn show_cue(session: Session) {
  position = session.position
  step = session.exercise.steps[position.step]
  if position.is_unaided { return show([""] + step.shown + ["Your turn"]) }

  speed = if position.speed is :normal { "" } else { ", {position.speed.name}" }
  wait = if session.awaited is none { "" } else { " (one moment)" }
  show([""] + step.shown + ["Cue {position.cue_number()} of {step.cues.size}{speed}{wait}"])
}

pub fn show_failure(reason: LogLine) { show(["The voice failed: {reason}. Press r to try again."]) }

fn show(lines: [Text]) {
  // A terminal that's reading single keys needs CR LF, even if the lines reach it by way of tee.
  ending = if Terminal.is_terminal(:input) or Terminal.is_terminal(:output) { "\r\n" } else { "\n" }
  text = lines.join(ending) + ending
  while not queue.try_put(unshown, text) {
    :ok(_) = queue.try_pop(unshown) else panic("the queue is open, so it must be full")
  }
}
