// A file that's slow holds nothing up, and one that can't be saved ends the session.
import server/scenarios { read_file }
import ../main { with_punctual_tool, with_tool }
import ../samples
import ./harness { Ending, Setup, drinks, pause, press, saved, saved_results, timed }
import ./stand_ins { Lock, Recording, Speaker, VoiceLock }

with Speaker = Recording {}, VoiceLock = Lock {}

test "a disk that hangs holds up neither the sound nor the keys" with scenarios {
  with_tool(() => {
    app = drinks.start()
    pause(1s)
    scenarios.main_host().set_disk_fault(:stalled("cues.csv"))
    pause(4s)
    press(app, "m", 1s)
    expect Speaker.runs() == [("k 100", 500), ("cof 100", 500)]
  })
}

test "rows that pile up behind a disk that hangs are saved in order, even after a signal"
    with scenarios {
  with_tool(() => {
    app = drinks.start()
    pause(1s)
    scenarios.main_host().set_disk_fault(:stalled("cues.csv"))
    pause(4s)
    press(app, "m", 5s)
    press(app, "y", 5s)
    app.signal(:term)
    pause(10s)
    scenarios.main_host().set_disk_fault(:ok)
    expect app.wait_for_exit(1s) == 128 + 15
    expect saved() == [
      "coffee,1,k,100,heard,500,500",
      "coffee,2,cof,100,heard,500,500",
      "tea,1,t,100,heard,500,500",
    ]
  })
}

test "results that pile up behind a disk that hangs hold nothing up, and outlast a signal"
    with scenarios {
  with_punctual_tool(() => {
    app = timed.start_session()
    scenarios.main_host().set_disk_fault(:stalled("results.csv"))
    press(app, "n", 3s)
    press(app, "y", 2s)
    app.signal(:term)
    pause(10s)
    expect saved() == ["coffee,1,kuh,100,heard,500,500", "toast,1,tuh,100,heard,500,500"]
    scenarios.main_host().set_disk_fault(:ok)
    expect app.wait_for_exit(1s) == 128 + 15
    expect saved_results()
      == ["coffee,not yet,0,0.0", "coffee,said it,1,3.0", "toast,stopped,1,2.0"]
  })
}

test "a list that stays locked for 10 s ends the session" with scenarios {
  with_tool(() => {
    app = Setup { ..drinks, player: "lock-and-play" }.start()

    // The first cue ends after 2.5 s.
    expect app.wait_for_exit(12s) is none
    expect app.wait_for_exit(1s) == 1 and app.stderr().contains("cues.csv")
  })
}

test "if either file stays locked, the session ends, and the other has all its rows"
    with scenarios {
  (player, locked, other, row) = each(
    ("lock-and-play", "cues.csv", "results.csv", "toast,stopped,1,10.5"),
    ("lock-results-and-play", "results.csv", "cues.csv", "toast,1,tuh,100,heard,500,500"),
  )
  with_punctual_tool(() => {
    app = Setup { ..timed, player }.start_session()
    pause(1.5s)
    app.type_text("y")
    expect app.wait_for_exit(9.9s) is none
    expect app.wait_for_exit(1s) == 1 and app.stderr().contains(locked)
    expect saved(other).last() == row and not app.stderr().contains(other)
  })
}

test "a session doesn't begin or go on if its list can't be saved" with scenarios {
  with_tool(() => {
    app = drinks.start()
    pause(1s)
    scenarios.main_host().set_disk_fault(:full)
    expect app.wait_for_exit(5s) == 1 and app.stderr().contains("cues.csv")

    other = Setup { ..drinks, log: each("drinks", "new.csv", "missing/new.csv") }.run()
    expect other.exit_code == 1 and other.stdout == "" and read_file("drinks") == samples.drinks
  })
}

test "a full disk is reported for both files, and then no session begins" with scenarios {
  with_punctual_tool(() => {
    app = timed.start_session()
    scenarios.main_host().set_disk_fault(:full)
    expect app.wait_for_exit(5s) == 1
    expect app.stderr().contains("cues.csv") and app.stderr().contains("results.csv")

    file = each("new.csv", "missing/new.csv")
    other = Setup { ..timed, results: file }.run()
    expect other.exit_code == 1 and other.stdout == "" and other.stderr.contains(file)
  })
}

test "a row that can't be saved is reported, however the session ends" with scenarios {
  ending = each(Ending.all)
  with_tool(() => {
    setup = Setup { ..drinks, voice: "say-long" }
    app = setup.start_for(ending)
    scenarios.main_host().set_disk_fault(:full)
    setup.end_in_first_sound(app, ending)
    expect app.wait_for_exit(5s) == if ending is :signal { 128 + 15 } else { 1 }
    expect app.stderr().contains("cues.csv")
  })
}
