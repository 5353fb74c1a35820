// Decides which samples go to the player, and works out from its confirmations what was heard.
//
// The player sees one stream, in which each cue follows its own lead-in of blank sound. Places in
// it are counted in samples.
import ./moves { Position }

pub type Sample = u16

// The whole sound of one prompt.
pub type Clip = List<Sample> where it.size > 0

// Whether `bytes` are these samples, as the voice writes them and the player reads them.
pub spec fn is_raw_sound(bytes: [u8], samples: [Sample]) -> Bool {
  bytes.size == 2 * samples.size
    and every at, sample in samples { sample == bytes[2 * at] + 256 * bytes[2 * at + 1] }
}

// This is well below PIPE_BUF, so a pipe takes a piece whole or not at all.
const piece_size = 256

const blank_piece: List<Sample> = List.filled(piece_size, Sample(0))

// The cue that's being sent. Its clip begins at `start` in the stream, which is still to come
// during its lead-in. `visit` says which visit to a step it was played for.
data Sending { position: Position, visit: Size, clip: Clip, start: Size }

// A cue that's no longer being sent. If it was stopped, `start..end` is less than its `length`.
data Span { position: Position, visit: Size, start: Size, end: Size, length: Size }

// The last word on a cue: the player confirmed `confirmed` of its `length` samples.
pub data Played { position: Position, visit: Size, start: Size, confirmed: Size, length: Size }

pub fn Played.is_heard(self) -> Bool { @confirmed == @length }

pub data ImpossibleCount { count: Int, confirmed: Size, sent: Size }

pub ImpossibleCount is Shown {
  fn text(self) -> LogLine {
    "the player confirmed {@count} samples, where only {@confirmed} to {@sent} were possible"
  }
}

pub type Playback {
  pub readonly allowance: Size,
  pub readonly lead_in: Size,
  pub readonly sent: Size = 0,
  pub readonly confirmed: Size = 0,
  sending: Sending? = none,
  unconfirmed: List<Span> = [],
  // All that the player has been sent.
  stream: ProofOnly<List<Sample>> = proof_only([]),
}
  // Unplayed sound never exceeds the allowance.
  claim 0 <= @sent - @confirmed <= @allowance
  claim @stream.size == @sent
  claim every method { @allowance == old @allowance and @lead_in == old @lead_in }
  claim every method except [advance] { @sent == old @sent and @stream == old @stream }
  claim every method except [confirm] { @confirmed == old @confirmed }
  claim if @sending is some(sending) { -@lead_in <= @sent - sending.start <= sending.clip.size }
  claim every span in @unconfirmed { span.start < span.end <= span.start + span.length }
  // Each cue has a whole lead-in just before it.
  claim if @sending is some(sending) { @has_lead_in_before(sending.start) }
  claim every span in @unconfirmed { @has_lead_in_before(span.start) }
  // Only lead-ins lie between the cues that have yet to be reported, and after the last of them.
  claim every at, span in @unconfirmed { @is_blank(span.end, @start_of(at + 1)) }
  claim every at, span in @unconfirmed {
    every earlier in 0..at { @unconfirmed[earlier].end <= span.start }
  }
  // A cue joins them once, when it stops being sent, and only leaves by being reported.
  claim every method except [take_played, take_remaining] {
    @is_blank((old self).reported(), @reported())
      and if old @sending is some(sending) and @sending != sending and sending.start < @sent {
        @unconfirmed == old @unconfirmed + [sending.span_until(@sent)]
      } else {
        @unconfirmed == old @unconfirmed
      }
  }

// Where the unconfirmed cue at this index starts, or else whatever comes after the last of them.
spec fn Playback.start_of(self, index: Int) -> Int {
  @unconfirmed.get(index)?.start else min(@sending?.start else @sent, @sent)
}

// Whether `from..to` has been sent, and is all blank. With no lead-in, it has to be empty.
spec fn Playback.is_blank(self, from: Int, to: Int) -> Bool {
  0 <= from <= to <= @stream.size
    and (@lead_in > 0 or from == to)
    and every place in from..to { @stream[place] == 0 }
}

// Whether a whole lead-in ends at `start`, as far as the stream has got.
spec fn Playback.has_lead_in_before(self, start: Int) -> Bool {
  @is_blank(start - @lead_in, min(start, @sent))
}

// The place in the stream that the reports have reached.
pub spec fn Playback.reported(self) -> Int { @start_of(0) }

spec fn Sending.span_until(self, end: Size) -> Span {
  Span { position: @position, visit: @visit, start: @start, end, length: @clip.size }
}

// Whether these reports have each sample in `from..to` once, and in order, and no others. All that
// they may leave out is the blank sound of lead-ins.
spec fn Playback.is_accounted_for(self, reports: [Played], from: Int, to: Int) -> Bool {
  @is_blank(from, reports.first()?.start else to) and every at, played in reports {
    played.confirmed > 0
      and @is_blank(played.start + played.confirmed, reports.get(at + 1)?.start else to)
  }
}

spec fn blank(count: Int) -> [Sample] { range_list(0, count).map(_ => Sample(0)) }

// All that the player gets for a cue that isn't stopped.
pub spec fn Playback.with_lead_in(self, clip: [Sample]) -> [Sample] { blank(@lead_in) + clip }

// All that will be sent, unless another cue is started.
pub spec fn Playback.unsent(self) -> [Sample] {
  sending = @sending else return []
  if @sent < sending.start { return blank(sending.start - @sent) + sending.clip }
  sending.clip[@sent - sending.start..]
}

// The cue that those samples will be listed as.
pub spec fn Playback.current_position(self) -> Position? { @sending?.position }
pub spec fn Playback.current_visit(self) -> Size? { @sending?.visit }

pub fn Playback.new(allowance: Size, lead_in: Size = 0) -> Playback {
  Playback { allowance, lead_in }
}

// This counts all that's in the pipe, the player and the sound card.
pub fn Playback.unplayed(self) -> Int { @sent - @confirmed }

pub fn Playback.is_sending(self) -> Bool { @sending is not none }

// Replaces the cue that's being sent, if there is one.
pub fn Playback.start(edit self, position: Position, visit: Size, take clip: Clip) {
  claim @unsent() == @with_lead_in(old clip)

  @stop()
  @sending = Sending { position, visit, clip, start: @sent + @lead_in }
}

// Drops the rest of the cue and of its lead-in. What the player already has will still be played.
pub fn Playback.stop(edit self) {
  claim @unsent().is_empty()

  // The cue can only be credited with its own samples, and not with those of a later one.
  claim if old @sending is some(sending) and sending.start < @sent {
    @unconfirmed == old @unconfirmed + [sending.span_until(@sent)]
  } else {
    @unconfirmed == old @unconfirmed
  }

  Sending { position, visit, clip, start } = @sending.take() else return
  if start < @sent {
    @unconfirmed.push(Span { position, visit, start, end: @sent, length: clip.size })
  }
}

// Returns the samples that may be sent now, if any.
pub fn Playback.next_piece(self) -> [Sample] {
  // A piece is all lead-in or all clip.
  spec lead_in_left = (@sending?.start else @sent) - @sent
  spec left = if lead_in_left > 0 { lead_in_left } else { @unsent().size }
  claim result.size == min(left, min(piece_size, @allowance - (@sent - @confirmed)))
  claim result == @unsent()[..result.size]

  sending = @sending else return []
  room = min(piece_size, @allowance - @unplayed())
  if @sent < sending.start { return blank_piece[..min(room, sending.start - @sent)] }
  sending.clip[@sent - sending.start..].first_items(room)
}

// Records that the player has been given `next_piece`.
pub fn Playback.advance(edit self) {
  claim @sent == old @sent + (old self).next_piece().size
  claim @stream == old @stream + (old self).next_piece()
  claim @unsent() == (old self).unsent()[@sent - old @sent..]
  claim @is_sending() == not @unsent().is_empty()

  count = @next_piece().size
  @stream = proof_only(@stream + @next_piece())
  @sent += count
  if @sending is some(sending) and @sent == sending.start + sending.clip.size { @stop() }
}

// `count` is the number of samples that the player says it has played since it started.
pub fn Playback.confirm(edit self, count: Int) {
  claim succeeds == (old @confirmed <= count <= @sent)
  claim @confirmed == if succeeds { count } else { old @confirmed }

  if count < @confirmed or count > @sent {
    fail ImpossibleCount { count, confirmed: @confirmed, sent: @sent }
  }

  @confirmed = count
}

// Removes and returns the cues that the player has finished with, oldest first.
pub fn Playback.take_played(edit self) -> List<Played> {
  // A cue is only heard once its last sample is confirmed.
  claim every played in result {
    if played.is_heard() { played.start + played.length <= @confirmed }
  }

  // No cue reached the player without its whole lead-in just before it.
  claim every played in result { @is_blank(played.start - @lead_in, played.start) }

  // The oldest cues are reported, each as itself, and none that has finished is held back.
  claim result.size <= old @unconfirmed.size and @unconfirmed == (old @unconfirmed)[result.size..]
  claim every at, played in result { (old @unconfirmed)[at].is_reported_as(played, @confirmed) }
  claim every span in @unconfirmed { span.end > @confirmed }
  claim @is_accounted_for(result, (old self).reported(), @reported())
  claim identical(self, Playback { ..old self, unconfirmed: @unconfirmed })

  confirmed = @confirmed
  count = @unconfirmed.find_where(span => span.end > confirmed) else @unconfirmed.size
  finished = @unconfirmed[..count].map(span => span.played(confirmed))
  @unconfirmed.remove_range(0, count)
  finished
}

// Returns the cues that are no longer being sent and have yet to be taken, each with as much as has
// been confirmed so far, which may be nothing.
pub fn Playback.outstanding(self) -> List<Played> {
  claim result.size == @unconfirmed.size
  claim every at, span in @unconfirmed {
    span.is_reported_as(result[at], max(@confirmed, span.start))
  }

  @unconfirmed.map(span => span.played(max(@confirmed, span.start)))
}

// Like `take_played`, for when the player will confirm nothing more.
pub fn Playback.take_remaining(edit self) -> List<Played> {
  claim every played in result {
    if played.is_heard() { played.start + played.length <= @confirmed }
  }

  claim every played in result { @is_blank(played.start - @lead_in, played.start) }

  // No confirmed sample of the voice's is left out of the list, even a blank one.
  claim every at, span in old @unconfirmed { (at < result.size) == (span.start < @confirmed) }
  claim if old @sending is some(sending) and sending.start < @confirmed {
    result.size == old @unconfirmed.size + 1
  }

  claim @is_accounted_for(result, (old self).reported(), max((old self).reported(), @confirmed))
  claim @reported() == @sent
  claim every at, played in result {
    match (old @unconfirmed).get(at) {
      some(span) => span.is_reported_as(played, @confirmed)
      none => at == old @unconfirmed.size
        and old @sending is some(sending)
        and sending.span_until(@sent).is_reported_as(played, @confirmed)
    }
  }

  @stop()
  confirmed = @confirmed
  count = @unconfirmed.find_where(span => span.start >= confirmed) else @unconfirmed.size
  begun = @unconfirmed[..count].map(span => span.played(confirmed))
  @unconfirmed.clear()
  begun
}

fn Span.played(self, confirmed: Size) -> Played {
  // A cue that was stopped early is never heard, however much the player confirms.
  claim if @end - @start < @length { not result.is_heard() }

  Played {
    position: @position,
    visit: @visit,
    start: @start,
    confirmed: min(confirmed, @end) - @start,
    length: @length,
  }
}

spec fn Span.is_reported_as(self, played: Played, confirmed: Int) -> Bool {
  played.position == @position
    and played.visit == @visit
    and played.start == @start
    and played.length == @length
    and played.confirmed == min(confirmed, @end) - @start
    and played.is_heard() == (@end - @start == @length and @end <= confirmed)
}
