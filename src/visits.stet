// The learner's visits to the steps, and the help that each one took. They're numbered from 0.
import ./moves { Choice }
import ./playback { Played }

pub type Answer = said_it | not_yet | skipped | stopped

pub table answer_for(choice: Choice) -> Answer? {
  :yes                        => :said_it
  :no                         => :not_yet
  :skip                       => :skipped
  :repeat or :slower or :more => none
}

// A visit that's over.
pub data Visit { step: Size, answer: Answer, time: Duration }

// `help` counts the step's cues from 1, and is 0 if none was played.
pub data Result { visit: Visit, help: Int }

pub type Visits {
  pub readonly current: Size = 0,
  // When the current visit began.
  pub readonly entered: MonotonicTime,
  // How many visits have had their result.
  pub readonly settled: Size = 0,
  // The later ones that are over, oldest first. The player may still have some of their sound.
  pub readonly unsettled: List<Visit> = [],
  help_by_visit: Map<Int, Int> = Map(),
  pub readonly credited: ProofOnly<List<Played>> = proof_only([]),
}
  claim @current == @settled + @unsettled.size
  // Until a visit is settled, its help is the highest of its cues that had any sound confirmed.
  claim every played in @credited {
    if played.confirmed > 0 and played.visit >= @settled { not @is_raised_by(played) }
  }
  claim every visit, help in @help_by_visit { has_cue(@credited, visit, help) }

spec fn has_cue(cues: [Played], visit: Int, number: Int) -> Bool {
  any played in cues {
    played.visit == visit and played.confirmed > 0 and played.position.cue + 1 == number
  }
}

pub fn Visits.new(now: MonotonicTime) -> Visits { Visits { entered: now } }

// Ends the current visit, which was to `step`. Any next one begins at the same moment.
pub fn Visits.leave(edit self, step: Size, answer: Answer, now: MonotonicTime) {
  @unsettled.push(Visit { step, answer, time: now - @entered })
  @current += 1
  @entered = now
}

fn Visits.help(self, visit: Int) -> Int { @help_by_visit.get(visit) else 0 }

fn Visits.is_raised_by(self, played: Played) -> Bool {
  played.position.cue_number() > @help(played.visit)
}

// Counts these cues toward their visits' help. It does no harm to count one again.
pub fn Visits.credit(edit self, cues: [Played]) {
  claim @credited == old @credited + cues

  for played in cues {
    if played.confirmed > 0 and @is_raised_by(played) {
      @help_by_visit[played.visit] = played.position.cue_number()
    }

    @credited = proof_only(@credited + [played])
  }
}

// Removes the oldest visits, as far as the first whose help an outstanding cue could still raise.
pub fn Visits.take_settled(edit self, outstanding: [Played]) -> List<Result> {
  // Each visit gets one result, in order.
  claim result.map(each => each.visit) + @unsettled == old @unsettled
  claim @settled == old @settled + result.size

  // Its help is the highest of its cues that has been played at all, and no higher one is to come.
  claim every at, each in result {
    visit = old @settled + at
    (each.help == 0 or has_cue(@credited, visit, each.help))
      and every played in @credited {
        if played.visit == visit and played.confirmed > 0 { played.position.cue + 1 <= each.help }
      }
      and every played in outstanding {
        if played.visit == visit { played.position.cue + 1 <= each.help }
      }
  }

  // Nothing else holds a result back.
  claim @unsettled.is_empty()
    or any played in outstanding { played.visit == @settled and @is_raised_by(played) }

  var results = List<Result>()
  for at, visit in @unsettled {
    number = @settled + at
    if outstanding.any(played => played.visit == number and @is_raised_by(played)) { break }
    results.push(Result { visit, help: @help(number) })
  }

  settled = @settled + results.size
  @settled = settled
  @unsettled.remove_range(0, results.size)
  @help_by_visit.retain((visit, _) => visit >= settled)
  results
}
