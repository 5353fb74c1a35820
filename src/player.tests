import exec { FakeExec, FakeStreams, Script, ScriptStep, Scripts }
import sim
import ./moves { Position }
import ./playback { ImpossibleCount }

with Exec, Scripts = FakeExec.new(), Net = FakeStreams.new()

fn start(take steps: List<ScriptStep>) -> Player {
  Exec.register("play", Script { steps })
  Player.start(Options { program: "play", rate: 8000, allowance: 1s })
}

// Its samples are the bytes "abcdef", and its allowance is two of them.
fn playing() -> Playback {
  var playback = Playback.new(2)
  playback.start(Position {}, 0, [0x6261, 0x6463, 0x6665])
  playback
}

fn play(take steps: List<ScriptStep>, edit playback: Playback) {
  var player = start(steps)
  player.feed(edit playback)
  while playback.is_sending() {
    player.listen(player.wait(), edit playback)
    player.feed(edit playback)
  }

  player.end_input()
  while playback.unplayed() > 0 { player.listen(player.wait(), edit playback) }
}

test "the player gets the rate and little-endian samples, and a count may come in parts" {
  var playback = playing()
  play([:read_until("d"), :stdout("1\n0"), :read_to_end, :stdout("3\n")], edit playback)
  expect Exec.calls == [["play", "8000"]] and Exec.stdin_of(0) == "abcdef"
  expect playback.confirmed == 3
}

test "a player that makes no progress gets only the allowance, and is given up on" {
  sim.set_max_delay(0ms)
  var playback = playing()
  began = Clock.monotonic()
  expect play([:sleep(4s), :stdout("0\n"), :read_to_end], edit playback) fails Fault.stalled
  expect Exec.stdin_of(0) == "abcd" and Clock.monotonic() - began == 6s
}

test "each sample that's confirmed gives the player more time" {
  var playback = playing()
  play(
    [:sleep(5s), :stdout("1\n"), :sleep(5s), :stdout("2\n"), :sleep(5s), :stdout("3\n")],
    edit playback,
  )
  expect playback.confirmed == 3
}

test "a player with nothing to play may stay quiet" {
  var player = start([:read_until("d"), :stdout("2\n"), :read_to_end]), playback = playing()
  player.feed(edit playback)
  playback.stop()

  // The confirmation isn't read for an hour, as if this program had been suspended.
  for _ in 0..2 {
    _ = tasks.sleep(1h)
    player.listen([], edit playback)
  }

  expect playback.confirmed == 2
}

test "exiting confirms nothing, and nor does an unfinished line" {
  var playback = playing()
  expect play(
    [:read_until("d"), :stdout("2\n"), :read_to_end, :stdout("3")],
    edit playback,
  ) fails Fault.ended
  expect playback.confirmed == 2
}

test "nonsense is refused, and the counts before it stand" {
  var playback = playing()
  nonsense = each("done\n", "\n", "9".repeat(100))
  expect play(
    [:read_until("d"), :stdout("1\n{nonsense}"), :read_to_end],
    edit playback,
  ) fails Fault.not_a_count
  expect playback.confirmed == 1
}

test "a player can't confirm what it wasn't sent" {
  var playback = playing()
  expect play([:stdout("3\n"), :read_to_end], edit playback) fails ImpossibleCount { .. }
}
