// prompts EXERCISE --voice PROGRAM --player PROGRAM --log FILE
import cli
import io
import sockets
import ./csv_file { CsvFile }
import ./exercise
import ./keyboard { Keyboard }
import ./playback { Playback }
import ./player { Player }
import ./records { Records }
import ./runner { Runner }
import ./screen
import ./session { Jobs, Session }
import ./voice { Voice }

// There's no way around the functions whose claims cover the keys, clips, sound, hints and files.
claim never uses Stdin except [Runner.drop_earlier_keys, Runner.handle_next_events]
claim never uses Session.choose except [Runner.act]
claim never uses Session.add_clip except [Runner.collect_clips]
claim never uses Session.add_failure except [Runner.collect_clips]
claim never uses Session.add_crowding except [Runner.collect_clips]
claim never uses Session.hush except [Runner.act, Runner.shut_down]
claim never uses Session.begin_wait except [Runner.begin_wait]
claim never uses Session.give_due_hint except [Runner.give_due_hint]
claim never uses Session.request except [Session.new, Session.choose, Session.give_due_hint]
claim never uses Voice.start except [Voice.work_on]
claim never uses Voice.work_on except [Runner.follow_learner, Runner.shut_down]
claim never uses Playback.new except [Session.new]
claim never uses Playback.start except [Session.request, Session.add_clip]
claim never uses player.try_send_piece except [Player.feed]
claim never uses Net.write except [player.try_send_piece, Voice.wait, Voice.wait_for_exit]
claim never uses Playback.advance except [player.try_send_piece]
claim never uses player.confirm_line except [Player.listen]
claim never uses Playback.confirm except [player.confirm_line]
claim never uses Playback.take_played except [Runner.save_played]
claim never uses Playback.take_remaining except [Runner.save_last_rows]
claim never uses Session.take_results except [Runner.save_rows]
claim never uses io.append_lines except [CsvFile.append]

// After a signal, this is long enough for the player to finish the largest allowance, and for the
// list to be saved.
const grace = 30s

// Plays the spoken cues of a speech exercise, and prepares the likely next ones in the background.
data Options {
  exercise: cli.File,
  voice: cli.Setting,            // the program that turns text into samples
  player: cli.Setting,           // the program that plays samples and confirms them
  log: cli.File,                 // the CSV file to add the played cues to
  results: cli.File?,            // the CSV file to add each step's answer and help to
  allowance: Allowance = 200ms,  // the most unplayed sound that the player may have
  lead_in: LeadIn = 0s,          // blank sound before each cue, if a speaker swallows its start
  rate: Rate = 22050,            // samples per second
  guesses: Size = 8,             // how many later cues to have ready
  jobs: Jobs = 2,                // how many guesses to work on at once
  timeout: Timeout = 30s,        // the voice's time limit for one cue
}

Options is cli.Cli {
  exercise as "EXERCISE"
  voice as "--voice PROGRAM"
  player as "--player PROGRAM"
  log as "--log FILE"
  results as "--results FILE"
  allowance as "--allowance DURATION"
  lead_in as "--lead-in DURATION"
  timeout as "--timeout DURATION"
}

type Allowance = Duration where 1ms <= it <= 10s
type LeadIn = Duration where 0s <= it <= 2s
type Rate = Int where 1000 <= it <= 768_000
type Timeout = Duration where it > 0s

fn practice(options: Options, signals: sockets.SignalQueue) {
  // The session's allowance is the most samples that play in no longer than was asked for, at the
  // rate that the player and the voice are given.
  claim before Session.new(allowance: samples) {
    samples * 1_000_000 <= options.allowance.micros() * options.rate < (samples + 1) * 1_000_000
  }

  // So is its lead-in.
  claim before Session.new(lead_in: samples) {
    samples * 1_000_000 <= options.lead_in.micros() * options.rate < (samples + 1) * 1_000_000
  }

  claim before Session.new(jobs: given) { given == options.jobs }
  claim before Player.start(given) { given.rate == options.rate }
  claim before Voice.new(given) { given.rate == options.rate }

  Options { allowance, lead_in, rate, .. } = options
  steps = exercise.parse(io.read_text(options.exercise.path()))
  records = Records.new(options.log.path(), options.results?.path())
  records.create_and_check(options.exercise.path())

  keys = Keyboard.open(signals)
  started_player =
    Player.start(player.Options { program: options.player.setting(), rate, allowance })
  records.save_headers()

  allowance_samples = allowance.micros() * rate / 1_000_000
  lead_in_samples = lead_in.micros() * rate / 1_000_000
  var runner = Runner.new(
    Session.new(
      steps,
      allowance_samples,
      options.guesses,
      options.jobs,
      Clock.monotonic(),
      lead_in_samples,
    ),
    Voice.new(voice.Options {
      program: options.voice.setting(),
      rate,
      time_limit: options.timeout,
    }),
    started_player,
    keys,
  )
  with screen.Unshown = screen.new_queue() {
    records.with_writers(save => screen.with_screen(() => runner.run(save)))
  }
}

fn run(options: Options, signals: sockets.SignalQueue) -> u8 {
  practice(options, signals) catch e { return io.report(1, "prompts: {e}") }
  0
}

fn main() -> u8 {
  options = cli.read<Options>("prompts") catch e { return cli.report(e) }
  (exit_code, received) = keyboard.with_terminal(grace, signals => run(options, signals)) catch e {
    return io.report(1, "prompts: {e}")
  }

  if received is some(signal) { Signals.exit_with_signal(signal) }
  exit_code
}
