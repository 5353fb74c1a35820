// A voice and a player for the simulated machine. Both work at 1,000 samples a second.
import error
import io
import sockets
import tasks
import ../samples { texts }

pub fn run(program: Str) -> u8 {
  {
    match program {
      "say" => say(500)
      "say-long" => say(1500)
      "say-quickly" => say(500, time: 1s)
      "say-all-but-coff" => say(500, time: 1s, unsayable: "coff")
      "say-all-but-tuh" => say(500, time: 1s, unsayable: "tuh")
      // This can only make one cue at a time, as if that took all of a GPU.
      "say-in-turn" => {
        _lock = io.lock("voice.lock")
        say(500)
      }
      "say-or-give-up" => {
        _lock = io.lock("voice.lock", 0s) catch e {
          _ = tasks.sleep(2s)
          fail e
        }

        say(500)
      }
      "say-and-unlock" => say_and_unlock()
      "play" => play(until: none)
      "play-briefly" => play(until: 700)
      "play-and-hold-back" => play(until: none, held_back: 500)
      "lock-and-play" | "lock-results-and-play" => {
        _ = tasks.sleep(1s)
        _lock = io.lock(if program == "lock-and-play" { "cues.csv" } else { "results.csv" })
        play(until: none)
      }
      else => return 1
    }
  } catch _ {
    return 1
  }

  0
}

// Writes `length` samples at normal speed. Each says which prompt it's part of.
fn say(length: Int, time: Duration = 2s, unsayable: Str? = none) {
  speed = Env.args()[1].to_int() else panic("the speed is a number")
  text = io.read_stdin().trim().utf8_lossy()
  index = texts.find(text) else panic("the text is one of the exercise's")
  _ = tasks.sleep(time)
  if unsayable == text { fail error.other("it can't be said") }
  var bytes = List<u8>()
  for _ in 0..length * 100 / speed { bytes.put_le16(u16(index * 1000 + speed)) }
  io.write_stdout(bytes)
}

// Holds a lock that only it can free, which takes it 200 ms after a SIGTERM. It has written all
// of its sound by then, and still exits with 0.
fn say_and_unlock() {
  _ = sockets.until_signal([:term], 1m, () => {
    if not VoiceLock.try_lock() { fail error.other("it's busy") }
    as_cleanup(() => say(500, time: 0s))
    if tasks.sleep(1s) is not :woke { _ = as_cleanup(() => tasks.sleep(200ms)) }
    VoiceLock.unlock()
  })
}

pub shared port VoiceLock = Lock { allow, try_lock, unlock, is_locked, refusals }

pub data Lock { holders: Int = 0, max_holders: Int = 1, refused: Int = 0 }

pub fn Lock.allow(edit self, holders: Int) { @max_holders = holders }

pub fn Lock.try_lock(edit self) -> Bool {
  has_room = @holders < @max_holders
  if has_room { @holders += 1 } else { @refused += 1 }
  has_room
}

pub fn Lock.unlock(edit self) { @holders -= 1 }
pub fn Lock.is_locked(self) -> Bool { @holders > 0 }
pub fn Lock.refusals(self) -> Int { @refused }

// Takes all that it's sent at once, and plays 10 samples every 10 ms. It confirms the count
// `held_back` 3 s late.
fn play(until: Int?, held_back: Int? = none) {
  while until != Speaker.played() {
    wait = if Speaker.unplayed() == 0 { forever } else { 10ms }
    input = tasks.limit_waits(wait, () => Stdin.read(65536))
    match input {
      :ok(bytes) => Speaker.receive(bytes)
      else => {
        if Speaker.unplayed() == 0 { return }
        if input is :closed { _ = tasks.sleep(10ms) }
        count = Speaker.play(10)
        if count == held_back {
          io.write_stdout("{count - 1}\n")
          _ = tasks.sleep(3s)
        }

        io.write_stdout("{count}\n")
      }
    }
  }
}

pub shared port Speaker = Recording { receive, play, played, unplayed, most_unplayed, runs }

pub data Recording { samples: List<u16> = [], low_byte: u8? = none, count: Int = 0, peak: Int = 0 }

pub fn Recording.receive(edit self, bytes: [u8]) {
  for byte in bytes {
    match @low_byte.take() {
      some(low) => @samples.push(u16(byte) * 256 + low)
      none => @low_byte = byte
    }
  }

  @peak = max(@peak, @unplayed())
}

pub fn Recording.play(edit self, count: Int) -> Int {
  @count += min(count, @unplayed())
  @count
}

pub fn Recording.played(self) -> Int { @count }
pub fn Recording.unplayed(self) -> Int { @samples.size - @count }
pub fn Recording.most_unplayed(self) -> Int { @peak }

// What the player was sent, as each prompt's text and speed, or "blank", and its number of samples.
pub fn Recording.runs(self) -> List<(Text, Int)> {
  @samples.chunks_by(sample => sample).map(run => (source_of(run[0]), Int(run.size)))
}

fn source_of(sample: u16) -> Text {
  if sample == 0 { "blank" } else { "{texts[sample / 1000]} {sample % 1000}" }
}
