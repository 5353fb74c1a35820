// Rule 9: each cue follows its whole lead-in, which is no part of the cue.
import server/scenarios
import ../main { with_punctual_tool, with_tool }
import ./harness {
  Ending, Presses, Setup, cues_sent, listed_cues, pause, press, press_each, quit, saved,
  saved_results, timed, toast_first,
}
import ./stand_ins { Lock, Recording, Speaker, VoiceLock }

with Speaker = Recording {}, VoiceLock = Lock {}

const lead_in = Setup { ..toast_first, allowance: none, options: "--lead-in 100ms" }

test "a lead-in is only sent once its cue is ready, and isn't counted in the list" with scenarios {
  with_punctual_tool(() => {
    app = lead_in.start_session()
    pause(999ms)
    expect Speaker.runs() == []
    pause(6ms)
    expect Speaker.runs() == [("blank", 100), ("tuh 100", 100)]
    pause(1995ms)
    quit(app)
    expect Speaker.runs() == [("blank", 100), ("tuh 100", 500)]
    expect saved() == ["toast,1,tuh,100,heard,500,500"]
    expect saved_results() == ["toast,stopped,1,3.0"]
    expect app.stdout().lines()[1..] == ["", "Cue 1 of 2 (one moment)"]
  })
}

test "a repeat has the same lead-in at any speed" with scenarios {
  with_punctual_tool(() => {
    app = lead_in.start_session()
    pause(3s)
    for key in ["r", "s"] { press(app, key, 3s) }
    quit(app)
    expect Speaker.runs() == [
      ("blank", 100),
      ("tuh 100", 500),
      ("blank", 100),
      ("tuh 100", 500),
      ("blank", 100),
      ("tuh 80", 625),
    ]
    expect saved() == [
      "toast,1,tuh,100,heard,500,500",
      "toast,1,tuh,100,heard,500,500",
      "toast,1,tuh,80,heard,625,625",
    ]
  })
}

test "a hint's lead-in begins after the whole wait" with scenarios {
  with_punctual_tool(() => {
    app = lead_in.start_session()
    began = Clock.monotonic()
    pause(3s)
    app.type_text("y")
    for (cue, due) in [("kuh 100", 5s), ("coffee 100", 7.6s)] {
      earlier = cues_sent()
      pause(began + due - 1ms - Clock.monotonic())
      expect cues_sent() == earlier and Speaker.unplayed() == 0
      pause(602ms)
      expect Speaker.runs()[earlier.size..] == [("blank", 100), (cue, 500)]
      expect Speaker.unplayed() == 0
    }

    pause(began + 10s - Clock.monotonic())
    quit(app)
    expect saved_results() == ["toast,said it,1,3.0", "coffee,stopped,2,7.0"]
  })
}

test "more help during a hint's lead-in gives the cue after it" with scenarios {
  with_punctual_tool(() => {
    setup = Setup { ..lead_in, exercise: "coffee", options: "--lead-in 2s" }
    app = setup.start_session(has_terminal: true)
    pause(3s)
    press(app, "m", 3s)
    quit(app)
    expect saved() == ["coffee,2,coffee,100,heard,500,500"]
    expect saved_results() == ["coffee,stopped,2,6.0"]
  })
}

test "a cue that's cut short counts only the voice's samples" with scenarios {
  with_punctual_tool(() => {
    app = lead_in.start_session()
    pause(1205ms)
    expect Speaker.played() + Speaker.unplayed() == 400
    press(app, "h", 1s)
    expect saved() == ["toast,1,tuh,100,cut short,300,500"]
  })
}

test "a cue that the voice fails on gets no lead-in" with scenarios {
  with_punctual_tool(() => {
    app = Setup { ..lead_in, voice: "say-all-but-tuh" }.start_session()
    pause(5s)
    quit(app)
    expect app.stdout().ends_with("The voice failed: it exited with 1. Press r to try again.\n")
    expect Speaker.runs() == [] and saved() == [] and saved_results() == ["toast,stopped,0,5.0"]
  })
}

test "a lead-in is rounded down to whole samples, and there's none by default" with scenarios {
  (rate, options, count) = each(
    (22050, "--lead-in 10ms", 220),
    (22050, "--lead-in 0s", 0),
    (22050, "", 0),
    (1000, "--lead-in 999us", 0),
    (1000, "--lead-in 2s", 2000),
  )
  with_tool(() => {
    expect Setup { ..lead_in, rate, options }.run().exit_code == 0
    blank: List<(Text, Int)> = if count > 0 { [("blank", count)] } else { [] }
    expect Speaker.runs() == blank + [("tuh 100", 500)]
  })
}

test "a lead-in that's out of range or has no unit is a bad command line" with scenarios {
  with_tool(() => {
    options = "--lead-in {each("2001ms", "100", "-1ms")}"
    result = Setup { ..lead_in, rate: none, options }.run()
    expect result.exit_code == 2 and result.stderr.contains("--lead-in") and Speaker.runs() == []
  })
}

test "a hint that's answered in its lead-in is no help, and the next wait is all silence"
    with scenarios {
  with_punctual_tool(() => {
    app = Setup { ..timed, options: "--lead-in 1s" }.start_session()
    began = Clock.monotonic()
    pause(2505ms)
    press(app, "n", 1s)
    expect saved() == [] and saved_results() == ["coffee,not yet,0,2.5"]

    // The player ran out of blank sound at 2.55 s.
    pause(began + 4549ms - Clock.monotonic())
    expect Speaker.runs() == [("blank", 550)]
    pause(1502ms)
    expect Speaker.runs() == [("blank", 550 + 1000), ("kuh 100", 500)] and Speaker.unplayed() == 0
  })
}

test "a session that ends in a lead-in lists no cue, unless it's only the input that ended"
    with scenarios {
  ending = each(Ending.all)
  with_punctual_tool(() => {
    setup = Setup { ..lead_in, voice: "say", options: "--lead-in 1s" }
    app = setup.start_for(ending)
    setup.end_in_first_sound(app, ending)
    help_and_seconds = match ending {
      :quit | :signal | :no_voice | :no_screen => "0,2.2"
      :end_of_input => "1,3.3"
      :no_player => "0,2.7"
    }

    rows: List<Text> = if ending is :end_of_input { ["toast,1,tuh,100,heard,500,500"] } else { [] }
    expect app.wait_for_exit(5s) == ending.exit_code and saved() == rows
    expect saved_results() == ["toast,stopped,{help_and_seconds}"]
  })
}

test "whatever is pressed, each cue that's played follows a whole lead-in" (
  presses: Presses,
  is_timed: Bool,
) with scenarios {
  set_time_limit(120s)
  with_tool(() => {
    exercise = if is_timed { "timed" } else { "drinks" }
    app = Setup { exercise, options: "--guesses 2 --lead-in 120ms" }.start()
    pause(2s)
    press_each(app, presses)
    if app.exit_code() is none { app.close_input() }
    expect app.wait_for_exit(5s) == 0 and Speaker.most_unplayed() <= 50

    // A lead-in that was cut short runs on into the next one.
    runs = Speaker.runs()
    for at, run in runs {
      if run.0 != "blank" { expect runs[at - 1].0 == "blank" and runs[at - 1].1 >= 120 }
    }

    expect listed_cues() == runs.filter(run => run.0 != "blank")
  })
}
