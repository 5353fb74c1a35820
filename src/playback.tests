fn at_step(step: Size) -> Position { Position { step } }

fn Playback.send_all(edit self) -> List<Sample> {
  var samples = List<Sample>()
  while not @next_piece().is_empty() {
    samples.extend(@next_piece())
    @advance()
  }

  samples
}

test "sound goes out in small pieces, up to the allowance" {
  var playback = Playback.new(600)
  playback.start(at_step(0), 0, List.filled(1000, Sample(7)))
  expect playback.next_piece().size == 256
  expect playback.send_all().size == 600
  playback.confirm(10)
  expect playback.send_all().size == 10
}

test "a cue is heard at its last sample, and not one sooner" {
  var playback = Playback.new(9)
  playback.start(at_step(0), 0, [1, 2, 3])
  expect playback.send_all() == [1, 2, 3]
  playback.confirm(2)
  expect playback.take_played() == []
  playback.confirm(3)
  expect playback.take_played().map(played => played.is_heard()) == [true]
  expect playback.take_remaining() == []
}

test "the next cue's samples don't make a skipped one heard" {
  var playback = Playback.new(2)
  playback.start(at_step(0), 0, [1, 2, 3])
  expect playback.send_all() == [1, 2]
  playback.start(at_step(1), 0, [4, 5, 6])
  expect playback.send_all() == []
  playback.confirm(1)
  expect playback.send_all() == [4]
  playback.confirm(3)
  expect playback.take_played()
    == [Played { position: at_step(0), visit: 0, start: 0, confirmed: 2, length: 3 }]
}

test "a count can't go backward, or past what was sent" {
  var playback = Playback.new(9)
  playback.start(at_step(0), 0, [1, 2, 3])
  _ = playback.send_all()
  playback.confirm(2)
  expect playback.confirm(each(-1, 1, 4)) fails ImpossibleCount { confirmed: 2, sent: 3, .. }
}

test "a long lead-in goes out in small pieces too, up to the allowance" {
  var playback = Playback.new(600, lead_in: 700)
  playback.start(at_step(0), 0, [1, 2, 3])
  expect playback.next_piece().size == 256
  expect playback.send_all() == List.filled(600, Sample(0))
  playback.confirm(102)
  expect playback.send_all() == List.filled(100, Sample(0)) + [1, 2]
}

test "a cue that's stopped in its lead-in is forgotten, and the next gets a whole one" {
  var playback = Playback.new(each(2, 3), lead_in: 3)
  playback.start(at_step(0), 0, [1])
  playback.confirm(playback.send_all().size)
  playback.start(at_step(1), 0, [2])
  expect playback.outstanding() == []

  first_part = playback.send_all()
  playback.confirm(playback.sent)
  expect first_part + playback.send_all() == [0, 0, 0, 2]
}

test "only the voice's samples are counted, even if they're blank too" {
  var playback = Playback.new(9, lead_in: 2)
  playback.start(at_step(0), 0, [0, 0, 0])
  expect playback.send_all() == [0, 0, 0, 0, 0]
  count = each(0..=5)
  playback.confirm(count)
  expected: List<(Size, Size)> = if count > 2 { [(count - 2, 3)] } else { [] }
  expect playback.take_remaining().map(played => (played.confirmed, played.length)) == expected
}

type LeadIn = Int where 0 <= it <= 3
type Few = Int where 1 <= it <= 6
type Action = start(Few) | stop | send | play(Few)

// The model marks each sample with its cue and its place, and looks only at what comes out.
test "the list matches what came out of the speaker" (
  allowance: Few,
  lead_in: LeadIn,
  actions: List<Action>,
) {
  var playback = Playback.new(allowance, lead_in), listed = List<Played>(), lengths = List<Int>()
  var unsent = List<Sample>(), buffer = List<Sample>(), speaker = List<Sample>()
  for action in actions {
    match action {
      :start(length) => {
        clip = List.filled_by(length, at => Sample(lengths.size * 10 + at + 1))
        playback.start(at_step(lengths.size), 0, clip)
        unsent = List.filled(lead_in, Sample(0)) + clip
        lengths.push(length)
      }
      :stop => {
        unsent.clear()
        playback.stop()
      }
      :send => {
        for sample in playback.send_all() {
          expect sample == unsent.remove(0)
          buffer.push(sample)
        }

        expect buffer.size <= allowance
        expect buffer.size == allowance or unsent.is_empty()
      }
      :play(count) => {
        for _ in 0..min(count, buffer.size) { speaker.push(buffer.remove(0)) }
        playback.confirm(speaker.size)
        listed.append(playback.take_played())
      }
    }
  }

  listed.append(playback.take_remaining())
  var expected = List<(Int, Int, Bool)>()
  for number, length in lengths {
    count = speaker.count(sample => sample != 0 and sample / 10 == number)
    if count > 0 {
      expected.push((number, count, speaker.has(Sample(number * 10 + length))))
    }
  }

  expect listed.map(played => (Int(played.position.step), Int(played.confirmed), played.is_heard()))
    == expected
}
