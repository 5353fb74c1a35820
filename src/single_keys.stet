// Keeps a terminal from echoing keys or holding them back for Enter.
import error
import sockets { SignalQueue }
import unix

pub unique type SingleKeys { earlier: unix.InputMode } cleanup Terminal.set_input_mode(earlier)

// This lasts until the result is dropped. If the output goes to the terminal too,
// `terminal.in_place` has already done the job.
pub fn begin() -> SingleKeys? {
  if Terminal.is_terminal(:output) or not Terminal.is_terminal(:input) { return none }
  :done(earlier) = Terminal.set_input_mode(:raw) else fail error.other("can't read the keyboard")
  SingleKeys { earlier }
}

// Runs `work` with the signals that `restore_on_resume` needs.
pub fn with_signals<E>(work: fn(SignalQueue) fails E) {
  sockets.receive_signals([:cont, :term, :hup], work)
}

// Waits up to `wait` for a suspension to end, and then sets the mode again, since the shell will
// have reset it. After `bg`, that suspends the program until it's in the foreground.
pub fn restore_on_resume(signals: SignalQueue, wait: Duration) {
  var received: List<unix.SignalKind> = [signals.next(wait) else return]
  while signals.next(0s) is some(signal) { received.push(signal) }

  // `kill %1` resumes the program too, but only so that it can end.
  if received.has(:term) or received.has(:hup) or not Terminal.is_terminal(:input) { return }

  // If this fails, a signal is ending the session, or the next read will find the terminal gone.
  _ = Terminal.set_input_mode(if Terminal.is_terminal(:output) { :in_place } else { :raw })
}
