// Rule 8: each visit gets one result, with the help that it took.
import csv
import tasks
import server/scenarios { read_file }
import ../main { with_punctual_tool, with_tool }
import ./harness {
  Ending, Setup, cues_sent, drinks, pause, press, quit, saved, saved_results, timed,
}
import ./stand_ins { Lock, Recording, Speaker, VoiceLock }

with Speaker = Recording {}, VoiceLock = Lock {}

test "a word that's said unaided needed no help, and an untimed step has a result too"
    with scenarios {
  with_punctual_tool(() => {
    app = timed.start_session()
    pause(1.5s)
    expect app.stdout().lines()[1..] == ["", "A hot, dark drink.", "Your turn"]
    press(app, "y", 3.5s)
    quit(app)
    expect saved() == ["toast,1,tuh,100,heard,500,500"]
    expect saved_results() == ["coffee,said it,0,1.5", "toast,stopped,1,3.5"]
  })
}

test "sound that's confirmed after the answer is help for its own visit alone" with scenarios {
  with_punctual_tool(() => {
    app = timed.start_session()
    pause(2005ms)
    expect Speaker.played() == 0 and Speaker.unplayed() == 50
    press(app, "n", 1050ms)
    press(app, "y", 100ms)
    expect saved() == ["coffee,1,kuh,100,cut short,50,500"] and app.exit_code() is none
    expect saved_results() == ["coffee,not yet,1,2.0", "coffee,said it,0,1.0"]
  })
}

test "however the session ends, its last visit has one result" with scenarios {
  ending = each(Ending.all)
  with_punctual_tool(() => {
    setup = Setup { ..drinks, voice: "say-long", results: "results.csv" }
    app = setup.start_for(ending)
    setup.end_in_first_sound(app, ending)
    seconds = match ending {
      :quit | :signal | :no_voice | :no_screen => "2.2"
      :end_of_input => "3.4"
      :no_player => "2.7"
    }

    expect app.wait_for_exit(5s) == ending.exit_code
    expect saved_results() == ["coffee,stopped,1,{seconds}"]
  })
}

test "each session adds its results under one header" with scenarios {
  with_punctual_tool(() => {
    for keys in ["yy", ""] {
      expect timed.run(input: keys).exit_code == 0 and cues_sent() == []
      pause(1s)
    }

    expect saved_results()
      == ["coffee,said it,0,0.0", "toast,said it,0,0.0", "coffee,stopped,0,0.0"]
    rows = csv.rows(read_file("results.csv") else panic("the file is there"), ',')
    expect rows[0] == ["session", "step", "answer", "help", "seconds"]
    expect rows[1][0] == rows[2][0] and rows[2][0] < rows[3][0]
  })
}

test "two sessions at once both add to one results file" with scenarios {
  with_tool(() => {
    codes = tasks.map(["yy", "kk"], keys => timed.run(input: keys).exit_code)
    expect codes == [0, 0]
    expect saved_results().sorted() == [
      "coffee,said it,0,0.0",
      "coffee,skipped,0,0.0",
      "toast,said it,0,0.0",
      "toast,skipped,0,0.0",
    ]
  })
}
