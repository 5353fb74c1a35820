// The learner's keys, which come from standard input. If that's a terminal, this keeps it from
// echoing them or holding them back for Enter.
import sockets { SignalQueue }
import tasks
import terminal
import unix
import ./key_parser { Action, KeyParser }

// This many bytes fill a pipe. Reading fewer could leave a skip waiting while more sound is sent.
const max_waiting_keys = 65536

pub data Unreadable {}

pub Unreadable is Shown {
  fn text(self) -> LogLine { "can't read the keyboard" }
}

pub type Input =
  | typed(List<Action>)
  | idle(List<Action>)  // No key was waiting. Any actions are from a sequence that has expired.
  | ended
  | unreadable

unique type SavedMode { earlier: unix.InputMode } cleanup Terminal.set_input_mode(earlier)

// Dropping it restores the terminal's mode.
pub type Keyboard {
  signals: read SignalQueue,
  saved_mode: SavedMode? = none,
  parser: KeyParser = KeyParser.new(),
  pub readonly has_input: Bool = true,
}

// The mode that the terminal has to be in, or none if the keys don't come from one.
fn wanted_mode() -> unix.InputMode? {
  if not Terminal.is_terminal(:input) { return none }
  if Terminal.is_terminal(:output) { :in_place } else { :raw }
}

// Runs `work` with the signals that `Keyboard.open` needs. A signal to stop cancels it, leaves it
// `grace` to finish, and is returned with its exit code.
pub fn with_terminal(grace: Duration, work: fn(SignalQueue) -> u8) -> (u8, unix.SignalKind?) {
  if wanted_mode() == :in_place { return terminal.in_place(grace, _ => with_signals(work)) }
  sockets.until_signal([:int, :term, :hup, :quit], grace, () => with_signals(work))
}

fn with_signals(work: fn(SignalQueue) -> u8) -> u8 {
  sockets.receive_signals([:cont, :term, :hup], work)
}

pub fn Keyboard.open(signals: SignalQueue) -> Keyboard {
  // `with_terminal` has already set the other mode.
  if wanted_mode() != :raw { return Keyboard { signals } }
  :done(earlier) = Terminal.set_input_mode(:raw) else fail Unreadable {}
  Keyboard { signals, saved_mode: SavedMode { earlier } }
}

// Drops what's already waiting on a terminal, and returns whether that had a quit.
pub fn Keyboard.drop_waiting_keys(edit self) -> Bool {
  if not Terminal.is_terminal(:input) { return false }
  while not tasks.is_canceled() and @read_waiting() is :ok(bytes) {
    if @parser.read(bytes).has(:quit) { return true }
  }

  false
}

// Waits until the keyboard needs attention, and returns what it found, for `listen`. A cancel loses
// nothing.
pub fn Keyboard.wait(self) -> Stdin.read {
  tasks.race(() => @restore_on_resume(forever), () => @wait_for_keys()).1
}

pub fn Keyboard.listen(edit self, take found: Stdin.read) -> Input {
  // Look once more, since a key from during a suspension may be hidden until the mode is restored.
  latest = if @has_input and found is :timed_out | :canceled { @read_waiting() } else { found }
  match latest {
    :ok(bytes) => :typed(@parser.read(bytes))
    :timed_out | :canceled => :idle(@parser.expire())
    :closed => {
      @has_input = false
      :ended
    }
    :failed(_) | :malformed => :unreadable
  }
}

fn Keyboard.wait_for_keys(self) -> Stdin.read {
  if @has_input {
    return tasks.limit_waits(@parser.time_left() else forever, () => Stdin.read(max_waiting_keys))
  }

  _ = tasks.sleep(forever)
  :canceled
}

fn Keyboard.read_waiting(self) -> Stdin.read {
  @restore_on_resume(0s)

  // The read starts first, and only wins if it has no need to wait.
  tasks.race(() => {}, () => Stdin.read(max_waiting_keys)).1
}

// Waits up to `wait` for a suspension to end, and then sets the mode again, since the shell will
// have reset it. After `bg`, that suspends the program until it's in the foreground.
fn Keyboard.restore_on_resume(self, wait: Duration) {
  var received: List<unix.SignalKind> = [@signals.next(wait) else return]
  while @signals.next(0s) is some(signal) { received.push(signal) }

  // `kill %1` resumes the program too, but only so that it can end.
  if received.has(:term) or received.has(:hup) { return }

  // If this fails, a signal is ending the session, or the next read will find the terminal gone.
  _ = Terminal.set_input_mode(wanted_mode() else return)
}
