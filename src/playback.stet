// Decides which samples go to the player, and works out from its confirmations what was heard.
//
// The player sees one stream, with the cues end to end. Places in it are counted in samples.
import ./moves { Position }

pub type Sample = u16

// The whole sound of one prompt.
pub type Clip = List<Sample> where it.size > 0

// Whether `bytes` are these samples, as the voice writes them and the player reads them.
pub spec fn is_raw_sound(bytes: [u8], samples: [Sample]) -> Bool {
  bytes.size == 2 * samples.size
    and every at, sample in samples { sample == bytes[2 * at] + 256 * bytes[2 * at + 1] }
}

// This is well below PIPE_BUF, so a pipe takes a piece whole or not at all.
const piece_size = 256

// The cue that's being sent, which began at `start` in the stream.
data Sending { cue: Position, clip: Clip, start: Size }

// A cue that's no longer being sent. If it was stopped, `start..end` is less than its `length`.
data Span { cue: Position, start: Size, end: Size, length: Size }

// The last word on a cue: the player confirmed `confirmed` of its `length` samples.
pub data Played { cue: Position, start: Size, confirmed: Size, length: Size }

pub fn Played.is_heard(self) -> Bool { @confirmed == @length }

pub data ImpossibleCount { count: Int, confirmed: Size, sent: Size }

pub ImpossibleCount is Shown {
  fn text(self) -> LogLine {
    "the player confirmed {@count} samples, where only {@confirmed} to {@sent} were possible"
  }
}

pub type Playback {
  pub readonly allowance: Size,
  pub readonly sent: Size = 0,
  pub readonly confirmed: Size = 0,
  sending: Sending? = none,
  unconfirmed: List<Span> = [],
}
  // Unplayed sound never exceeds the allowance.
  claim 0 <= @sent - @confirmed <= @allowance
  claim every method { @allowance == old @allowance }
  claim if @sending is some(sending) { 0 <= @sent - sending.start <= sending.clip.size }
  claim every span in @unconfirmed { span.start < span.end <= span.start + span.length }

// All that will be sent, unless another cue is started.
pub spec fn Playback.unsent(self) -> [Sample] {
  sending = @sending else return []
  sending.clip[@sent - sending.start..]
}

pub fn Playback.new(allowance: Size) -> Playback { Playback { allowance } }

// This counts all that's in the pipe, the player and the sound card.
pub fn Playback.unplayed(self) -> Int { @sent - @confirmed }

pub fn Playback.is_sending(self) -> Bool { @sending is not none }

// Replaces the cue that's being sent, if there is one.
pub fn Playback.start(edit self, cue: Position, take clip: Clip) {
  claim @unsent() == old clip

  @stop()
  @sending = Sending { cue, clip, start: @sent }
}

// Drops the rest of the cue. What the player already has will still be played.
pub fn Playback.stop(edit self) {
  claim @unsent().is_empty()

  // The cue can only be credited with its own samples, and not with those of a later one.
  claim if old @sending is some(sending) and sending.start < @sent {
    @unconfirmed
      == old @unconfirmed
        + [Span { cue: sending.cue, start: sending.start, end: @sent, length: sending.clip.size }]
  } else {
    @unconfirmed == old @unconfirmed
  }

  Sending { cue, clip, start } = @sending.take() else return
  if start < @sent {
    @unconfirmed.push(Span { cue, start, end: @sent, length: clip.size })
  }
}

// Returns the samples that may be sent now, if any.
pub fn Playback.next_piece(self) -> [Sample] {
  claim result.size == min(@unsent().size, min(piece_size, @allowance - (@sent - @confirmed)))
  claim result == @unsent()[..result.size]

  sending = @sending else return []
  sending.clip[@sent - sending.start..].first_items(min(piece_size, @allowance - @unplayed()))
}

// Records that the player has been given `next_piece`.
pub fn Playback.advance(edit self) {
  claim @sent == old @sent + (old self).next_piece().size
  claim @unsent() == (old self).unsent()[@sent - old @sent..]
  claim @is_sending() == not @unsent().is_empty()

  @sent += @next_piece().size
  if @sending is some(sending) and @sent == sending.start + sending.clip.size { @stop() }
}

// `count` is the number of samples that the player says it has played since it started.
pub fn Playback.confirm(edit self, count: Int) {
  claim succeeds == (old @confirmed <= count <= @sent)
  claim @confirmed == if succeeds { count } else { old @confirmed }

  if count < @confirmed or count > @sent {
    fail ImpossibleCount { count, confirmed: @confirmed, sent: @sent }
  }

  @confirmed = count
}

// Removes and returns the cues that the player has finished with, oldest first.
pub fn Playback.take_played(edit self) -> List<Played> {
  // A cue is only heard once its last sample is confirmed.
  claim every played in result {
    if played.is_heard() { played.start + played.length <= @confirmed }
  }

  claim every played in result {
    any span in old @unconfirmed { span.is_reported_as(played, @confirmed) }
  }

  confirmed = @confirmed
  finished = @unconfirmed.filter(span => span.end <= confirmed)
  @unconfirmed.retain(span => span.end > confirmed)
  finished.map(span => span.played(confirmed))
}

// Like `take_played`, for when the player will confirm nothing more.
pub fn Playback.take_remaining(edit self) -> List<Played> {
  claim every played in result {
    if played.is_heard() { played.start + played.length <= @confirmed }
  }

  claim every played in result {
    (any span in old @unconfirmed { span.is_reported_as(played, @confirmed) })
      or (old @sending is some(sending)
        and played.cue == sending.cue
        and played.is_heard() == (@confirmed == sending.start + sending.clip.size))
  }

  @stop()
  confirmed = @confirmed
  begun = @unconfirmed.filter(span => span.start < confirmed)
  @unconfirmed.clear()
  begun.map(span => span.played(confirmed))
}

fn Span.played(self, confirmed: Size) -> Played {
  // A cue that was stopped early is never heard, however much the player confirms.
  claim if @end - @start < @length { not result.is_heard() }

  Played { cue: @cue, start: @start, confirmed: min(confirmed, @end) - @start, length: @length }
}

spec fn Span.is_reported_as(self, played: Played, confirmed: Int) -> Bool {
  played.cue == @cue and played.is_heard() == (@end - @start == @length and @end <= confirmed)
}
