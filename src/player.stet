// The player program, which runs for the whole session. It reads raw samples, and prints a line
// with the number that it has played so far whenever that grows.
import exec
import net
import streams
import system
import tasks
import ./playback { Playback, Sample, is_raw_sound }

// How long the player may owe a confirmation, beyond the time that its sound takes to play.
const patience = 5s

// How soon to try a full pipe again. It only fills if the allowance is more than it holds.
const retry_delay = 10ms

// A count has at most 19 digits.
const max_line_bytes = 64

pub data Options { program: Setting, rate: Int, allowance: Duration }

pub type Fault = cannot_run(LogLine) | ended | stalled | not_a_count

pub Fault is Shown {
  fn text(self) -> LogLine {
    match self {
      :cannot_run(reason) => "can't run the player: {reason}"
      :ended => "the player ended early"
      :stalled => "the player isn't confirming what it plays"
      :not_a_count => "the player printed something other than a count of samples"
    }
  }
}

// Dropping it kills the program.
pub type Player {
  child: exec.Child,
  input: net.ConnId,
  output: net.ConnId,
  lines: streams.LineReader,
  time_limit: Duration,
  // When the next confirmation is due. It's none while nothing is unplayed.
  deadline: MonotonicTime? = none,
  is_blocked: Bool = false,
  is_finishing: Bool = false,
}

pub fn Player.start(options: Options) -> Player {
  start = exec.Start {
    input: :pipe,
    output: :pipe,
    error: :inherit,
    group: :tree(0s),  // It has to outlast a Ctrl-C, to confirm its last samples.
    input_permit: exec.any_input(),
  }

  child = match exec.start("{options.program} {options.rate}", start) {
    :started(started) => started
    :not_runnable => fail Fault.cannot_run("it isn't a program")
    :failed(cause) => fail Fault.cannot_run("{cause}")
  }

  input = Exec.stream(child, :input) else panic("the input is a pipe")
  output = Exec.stream(child, :output) else panic("the output is a pipe")
  lines = streams.LineReader.new_fail_fast(max_line_bytes)
  Player { child, input, output, lines, time_limit: options.allowance + patience }
}

// Sends as many pieces as the allowance has room for.
pub fn Player.feed(edit self, edit playback: Playback) {
  claim if succeeds { @is_blocked or playback.next_piece().is_empty() }
  claim if succeeds and @is_blocked { last try_send_piece returned false }
  claim if playback.is_sending() {
    playback.current_position() == (old playback).current_position()
      and playback.current_visit() == (old playback).current_visit()
  }

  claim if not (old playback).is_sending() { identical(playback, old playback) }

  @is_blocked = false
  while not playback.next_piece().is_empty() {
    @is_blocked = not try_send_piece(@input, edit playback)
    if @is_blocked { return }
    if @deadline is none { @deadline = Clock.monotonic() + @time_limit }
  }
}

// This never waits or queues, since bytes that were left to write would go out after a skip.
fn try_send_piece(pipe: net.ConnId, edit playback: Playback) -> Bool {
  // The pipe is offered just the next piece, and what it takes is what's counted as sent.
  claim Net.write_some.calls.size == 1
  claim if succeeds and not result { playback.sent == old playback.sent }
  claim before Net.write_some(_, bytes) { is_raw_sound(bytes, (old playback).next_piece()) }
  claim every Net.write_some(_, _) returned answer {
    2 * (playback.sent - old playback.sent) == if answer is :sent(count) { count } else { 0 }
  }

  bytes = encode(playback.next_piece())
  match Net.write_some(pipe, bytes) {
    :sent(count) if count == bytes.size => playback.advance()
    // A player that has stopped reading is reported once its last confirmations have been read.
    :closed if playback.unplayed() == 0 => fail Fault.ended
    :sent(0) | :closed => return false
    :sent(_) | :secured => panic("a pipe takes a piece whole or not at all")
  }

  true
}

fn encode(samples: [Sample]) -> List<u8> {
  claim is_raw_sound(result, samples)

  var bytes = List<u8>()
  for sample in samples { bytes.put_le16(sample) }
  bytes
}

// Waits until the player needs attention, and returns any bytes that it printed, for `listen`.
// A cancel loses nothing.
pub fn Player.wait(self) -> List<u8> {
  until_due = @deadline.map(deadline => deadline - Clock.monotonic()) else forever
  var bytes = List<u8>()
  _ = tasks.limit_waits(
    if @is_blocked { retry_delay } else { until_due },
    () => Net.read(@output, edit bytes, 4096),
  )
  bytes
}

// Passes the player's confirmations on, and fails if it has ended or stalled.
pub fn Player.listen(edit self, take bytes: List<u8>, edit playback: Playback) {
  claim playback.current_position() == (old playback).current_position()
  claim playback.current_visit() == (old playback).current_visit()
  claim playback.sent == old playback.sent and playback.confirmed >= old playback.confirmed

  // Look once more before blaming the player, since this program may have been suspended.
  now = Clock.monotonic()
  has_ended = Net.read_some(@output, edit bytes, 4096) is not :ok(_)

  before = playback.confirmed
  while @lines.next_from_buffer(edit bytes, false) catch _ { fail Fault.not_a_count } {
    confirm_line(@lines.line(), edit playback)
  }

  if playback.unplayed() == 0 {
    @deadline = none
    if @is_finishing { return }
  } else if playback.confirmed > before {
    @deadline = now + @time_limit
  }

  if has_ended { fail Fault.ended }
  if @deadline is some(deadline) and now >= deadline { fail Fault.stalled }
}

fn confirm_line(line: [u8], edit playback: Playback) {
  // Nothing is confirmed but the number that the player printed.
  claim if succeeds {
    line.trim().to_int() == playback.confirmed
  } else {
    playback.confirmed == old playback.confirmed
  }

  playback.confirm(line.trim().to_int() else fail Fault.not_a_count)
}

// Tells the player that no more sound will come.
pub fn Player.end_input(edit self) {
  @is_finishing = true
  Net.close(@input)
}

// Call this once everything is confirmed, when how it exits no longer matters.
pub fn Player.wait_for_exit(self) { _ = tasks.limit_waits(1s, () => exec.wait_for_end(@child)) }
