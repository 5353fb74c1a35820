// Rule 11: keys work on a terminal, and none from before the session answers a word.
import server/scenarios
import ../main { with_punctual_tool, with_tool }
import ./harness {
  Key, Setup, coffee, drinks, expect_start, pause, press, quit, saved, saved_results,
}
import ./stand_ins { Lock, Recording, Speaker, VoiceLock }

with Speaker = Recording {}, VoiceLock = Lock {}

test "on a terminal, keys work without Enter, and a hush stops the sound" with scenarios {
  with_tool(() => {
    app = drinks.start(has_terminal: true)
    pause(2.2s)
    press(app, "h", 1m)
    hushed_at = Speaker.played()
    press(app, "r", 1s)
    app.type_text("\u{3}")
    expect app.wait_for_exit(1s) == 0 and app.stdout().contains("Cue 1 of 3\r\n")
    expect saved() == ["coffee,1,k,100,cut short,{hushed_at},500", "coffee,1,k,100,heard,500,500"]
  })
}

test "an answer that's waiting on a terminal is dropped, but one in a pipe isn't" with scenarios {
  with_punctual_tool(() => {
    app = coffee.start_session(has_terminal: true, waiting: "y")
    pause(1s)
    quit(app)
    expect coffee.run(input: "y").exit_code == 0
    expect saved_results() == ["coffee,stopped,0,1.0", "coffee,said it,0,0.0"]
  })
}

test "whatever is waiting on a terminal, only a quit has any effect" (
  earlier: List<Key>,
  later: List<Key>,
  is_ctrl_c: Bool?,
) with scenarios {
  set_time_limit(120s)
  quit_key = is_ctrl_c.map(is_so => if is_so { "\u{3}" } else { "q" }) else ""
  waiting = [earlier, later].map(keys => keys.map(key => key.name).join("")).join(quit_key)
  with_punctual_tool(() => {
    app = Setup { ..coffee, options: "--guesses 0" }.start_session(
      has_terminal: true,
      waiting: waiting,
    )
    if quit_key == "" {
      expect_start("kuh 100", Clock.monotonic() + 2s)
      quit(app)
      expect saved_results() == ["coffee,stopped,1,2.0"]
    } else {
      expect app.wait_for_exit(1s) == 0 and saved_results() == ["coffee,stopped,0,0.0"]
    }
  })
}

test "a key that has no use does nothing, wherever its bytes are split, and the next key works"
    with scenarios {
  // These are Esc, Alt-[, F2, F4, Home and Shift-F2.
  key = "\u{1b}{each("", "[", "OQ", "OS", "[H", "[1;2Q")}"
  at = each(1..=key.size)
  with_tool(() => {
    app = Setup { ..drinks, options: "--guesses 0" }.start(has_terminal: true)
    pause(each(1s, 2.2s))  // Nothing else is going on, or else the player is confirming.
    shown = app.stdout()
    press(app, key[..at], 30ms)
    press(app, key[at..], 2s)
    expect app.stdout() == shown and Speaker.runs() == [("k 100", 500)]
    quit(app)
  })
}

test "the start of a paste that never ends doesn't disable the keyboard" with scenarios {
  with_punctual_tool(() => {
    app = coffee.start_session(has_terminal: true)
    pause(200ms)
    press(app, "\u{1b}[200~", 1.3s)
    app.type_text("y")
    expect app.wait_for_exit(1s) == 0 and saved_results() == ["coffee,said it,0,1.5"]
    expect Speaker.runs() == []
  })
}
