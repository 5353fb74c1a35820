import ./exercise { parse }
import ./moves { Position }

test "a row keeps its columns whatever the text, and is only heard at the last sample" {
  exercise = parse("step tea, hot\ncue t\ncue say \"tea\", please")
  (confirmed, result) = each((9, "cut short"), (10, "heard"))
  played = Played {
    position: Position { cue: 1, speed: :slow },
    visit: 0,
    start: 5,
    confirmed,
    length: 10,
  }

  expect row(played, exercise, Moment.epoch())
    == `1970-01-01T00:00:00.000Z,"tea, hot",2,"say ""tea"", please",80,`
      + "{result},{confirmed},10\n"
}
