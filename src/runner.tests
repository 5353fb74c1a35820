import exec { FakeExec, FakeStreams, Script, Scripts }
import sockets
import system { FakeStdin }
import tasks
import ./exercise { parse }
import ./moves { Choice, Position, Prompt }
import ./samples

with Exec, Scripts = FakeExec.new(), Net = FakeStreams.new(), screen.Unshown = screen.new_queue()
with Signals = sockets.FakeSignals {}

fn with_runner<E>(jobs: session.Jobs = 2, scene: fn(edit Runner) fails E) {
  Exec.register("play", Script { steps: [:read_to_end, :sleep(3s), :stdout("2\n")] })
  sockets.receive_signals([:cont], signals => {
    var runner = Runner.new(
      Session.new(
        parse(samples.drinks),
        allowance: 2,
        max_guesses: 4,
        jobs: jobs,
        now: Clock.monotonic(),
      ),
      Voice.new(voice.Options { program: "say", rate: 1000, time_limit: 30s }),
      Player.start(player.Options { program: "play", rate: 1000, allowance: 2ms }),
      Keyboard.open(signals),
    )
    scene(edit runner)
  })
}

test "a key that's read along with a quit asks for no cue" {
  with_runner((edit runner) => {
    runner.follow_keys([:quit, :choose(each(Choice.all))])
    expect runner.session.is_over and not runner.session.is_busy()
    expect runner.session.position == Position {}
  })
}

test "the voice is stopped when the session ends" {
  Exec.register("say", Script { steps: [:read_to_end, :sleep(1h)], ignores_signals: true })
  with_runner((edit runner) => {
    runner.voice.work_on(runner.session.voice_work([], 0))
    tasks.limit_waits(1s, () => runner.voice.wait())
    runner.shut_down(has_player_failed: false, _ => {})
    expect runner.voice.running() == [] and Exec.signals is [:term, ..] and Exec.signals.has(:kill)
  })
}

test "a key doesn't wait for all the guesses to be started" with Stdin = FakeStdin.new("q") {
  Exec.register("say", Script { steps: [:sleep(1h)] })
  with_runner(jobs: 4, (edit runner) => {
    runner.session.add_clip(Prompt { text: "k", speed: :normal }, [1])
    runner.follow_learner(_ => {})
    expect Exec.calls.count(words => words[0] == "say") == 1
  })
}

// The simulator stops a canceled task that keeps trying to wait.
test "after a cancel, the last confirmation is waited for, and not polled for" {
  with_runner((edit runner) => {
    runner.session.add_clip(Prompt { text: "k", speed: :normal }, [1, 2, 3])
    runner.player.feed(edit runner.session.playback)
    tasks.limit_waits(0s, () => runner.shut_down(has_player_failed: false, _ => {}))
    expect runner.session.playback.confirmed == 2
  })
}
