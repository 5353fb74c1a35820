import ./exercise { parse }
import ./visits { Visit }

test "a row's seconds are rounded down, and its step is never taken for a formula" {
  (time, seconds) = each((99_999us, "0.0"), (100ms, "0.1"), (1999ms, "1.9"), (1h, "3600.0"))
  settled = Result { visit: Visit { step: 0, answer: :not_yet, time }, help: 2 }
  expect row(settled, parse("step -ing, -ed\ncue a\ncue b"), Moment.epoch())
    == `"1970-01-01T00:00:00.000Z","'-ing, -ed","not yet","2",` + "\"{seconds}\"\n"
}
