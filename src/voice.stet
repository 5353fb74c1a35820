// Runs the voice program in background children, one for each prompt.
import children
import exec
import system
import tasks
import ./moves { Prompt }
import ./playback { Clip, is_raw_sound }

// A voice that writes without end is stopped here, before it can fill the memory.
const max_clip_seconds = 300

// The time between the starts of two guesses, which is left for the keys and the player.
const start_gap = 5ms

// The time that a child has to clean up, between its SIGTERM and its SIGKILL.
const stop_grace = 250ms

// The time that a child's helpers have to end once it has exited. Its run lasts until they have.
const helper_time = 1s

const took_too_long: LogLine = "it took too long"

pub data Options { program: Setting, rate: Int, time_limit: Duration }

pub type Outcome =
  | made(Prompt, Clip)
  | failed(Prompt, reason: LogLine)
  | crowded_out(Prompt)  // It failed, but another child may have been in its way.
  | cannot_run(Prompt, CannotRun)

// The program itself is at fault, so no prompt can be made.
pub data CannotRun { reason: LogLine }

pub CannotRun is Shown {
  fn text(self) -> LogLine { "can't run the voice: {@reason}" }
}

// A child, from its start until it has gone.
data Run {
  prompt: Prompt,
  deadline: MonotonicTime,
  output: List<u8> = [],
  // An abandoned run has been told to stop, and nothing more comes of it.
  is_abandoned: Bool = false,
}

pub type Voice {
  options: Options,
  // Children are known by number, since one that was abandoned may still be exiting when its prompt
  // is started again.
  children: children.Children<Int>,
  // The oldest is first, so their deadlines are in order.
  runs: Map<Int, Run> = Map(),
  next_number: Int = 0,
  // The newest child, if all the others had gone when it was started.
  lone_child: Int? = none,
  has_more_to_start: Bool = false,
}
  claim every number, _ in @runs { number < @next_number }
  // A number never passes to another prompt, even once its child has gone, and a run that has been
  // abandoned stays so.
  claim every method {
    @next_number >= old @next_number and every number, run in @runs {
      number >= old @next_number
        or ((old @runs).get(number) is some(earlier)
          and run.prompt == earlier.prompt
          and (run.is_abandoned or not earlier.is_abandoned))
    }
  }

pub fn Voice.new(options: Options) -> Voice {
  // A child is sent its text in one go, which needs no room in the queue.
  Voice { options, children: children.Children<Int>.new(0) }
}

pub fn Voice.running(self) -> List<Prompt> {
  claim every prompt: Prompt { result.has(prompt) == @is_working_on(prompt) }

  @runs.filter_map((_, run) => if run.is_abandoned { none } else { run.prompt })
}

// This includes the runs that were stopped, until they've gone.
pub fn Voice.run_count(self) -> Size {
  claim result == @runs.size

  @runs.size
}

spec fn Voice.is_working_on(self, prompt: Prompt) -> Bool {
  any _, run in @runs { run.prompt == prompt and not run.is_abandoned }
}

// Makes `prompts` all that's being worked on. The other children are stopped before any is started.
// If several are missing, this starts only the first, so call it again after each `wait`.
pub fn Voice.work_on(edit self, prompts: [Prompt]) {
  claim every _, run in @runs { run.is_abandoned or prompts.has(run.prompt) }
  claim if @has_more_to_start {
    prompts.size > 1 and Voice.start called
  } else {
    every prompt in prompts { @is_working_on(prompt) }
  }

  claim before Voice.start(_, prompt) {
    prompts.has(prompt) and not (old self).is_working_on(prompt)
  }

  claim every number, run in old @runs {
    run.is_abandoned or prompts.has(run.prompt) or children.Children<Int>.stop(_, number) called
  }

  claim before children.Children.stop(_, _) { Voice.start never called }

  // Nothing else is attended to during a start, which takes a millisecond or so.
  claim Voice.start.calls.size <= 1

  for number, edit run in @runs {
    if run.is_abandoned or prompts.has(run.prompt) { continue }
    @children.stop(number)
    run.abandon()
  }

  running = @running()
  missing = prompts.filter(prompt => not running.has(prompt))
  if missing.first() is some(prompt) { @start(prompt) }
  @has_more_to_start = missing.size > 1
}

fn Voice.start(edit self, prompt: Prompt) {
  // The new run has the number of the child that's sent its text.
  claim @next_number == old @next_number + 1
  claim every number: Int {
    if number == old @next_number {
      @runs.get(number) is some(run)
        and run.prompt == prompt
        and run.output.is_empty()
        and not run.is_abandoned
    } else {
      @runs.get(number) == (old @runs).get(number)
    }
  }

  claim before children.Children<Int>.add(_, number) { number == old @next_number }
  claim before children.Children<Int>.send(_, number, text) {
    number == old @next_number and text == "{prompt.text}\n"
  }

  // Nothing that the child writes goes to the terminal, where it could give the word away.
  claim before exec.start(_, given) {
    given.output is :pipe
      and (given.error is :discard or last Terminal.is_terminal(:error) returned false)
  }

  options = exec.Start {
    input: :pipe,
    output: :pipe,
    error: if Terminal.is_terminal(:error) { :discard } else { :inherit },
    // It's usually a script, and stopping it has to stop the synthesizer too.
    group: :tree(helper_time),
    ends_group: :after(stop_grace),
    parent_death_signal: :term,  // It gets its grace even after a second Ctrl-C, or a crash.
    input_permit: exec.any_input(),
  }

  number = @next_number
  @next_number += 1
  @lone_child = if @runs.is_empty() { number } else { none }
  command: Command = "{@options.program} {@options.rate} {prompt.speed.percent}"
  stop = exec.StopOptions { grace: stop_grace }
  if not @children.add(number, exec.start(command, options), stop: stop) {
    panic("a child's number is only used once")
  }

  @runs[number] = Run { prompt, deadline: Clock.monotonic() + @options.time_limit }

  // If the child didn't start, its `exited` event will say why.
  _ = @children.send(number, "{prompt.text}\n")
  @children.close(number)
}

// Waits until a child has news, or `work_on` has more to do. A cancel loses nothing.
// Meanwhile, it stops each child that reaches its deadline, and kills any that outstays its grace.
pub fn Voice.wait(edit self) {
  tasks.limit_waits(
    if @has_more_to_start { start_gap } else { forever },
    () => loop {
      now = Clock.monotonic()
      for number in @late_runs(now) { @children.stop(number) }
      deadline = @next_deadline(now) else return @children.wait()
      tasks.limit_waits(deadline - now, () => @children.wait())
      if Clock.monotonic() < deadline { return }
    },
  )
}

fn Voice.next_deadline(self, now: MonotonicTime) -> MonotonicTime? {
  @runs.filter_map((_, run) => if run.deadline > now { run.deadline } else { none }).min()
}

// A child that has ended isn't late, since it may have done so while this program was suspended.
fn Voice.late_runs(self, now: MonotonicTime) -> List<Int> {
  @runs.filter_map((number, run) => {
    if run.is_abandoned or now < run.deadline { return none }
    if Exec.has_ended(try @children.child(number)) { none } else { number }
  })
}

// Waits until every child has gone, after `work_on([])`. Dropping the voice would kill them
// outright.
pub fn Voice.wait_for_exit(edit self) {
  claim children.Children<Int>.stop_all called

  @runs = Map()
  @children.stop_all()
}

pub fn Voice.next_outcome(edit self) -> Outcome? {
  claim if result is some(outcome) {
    (last Voice.handle returned some(found) and identical(found, outcome))
      or (last Voice.give_up returned late and identical(late, outcome))
  }

  while @children.next() is some(event) {
    if take @handle(event) is some(outcome) { return outcome }
  }

  // A late run fails without waiting out its grace. Otherwise a request for its prompt would take
  // it over, and fail with it.
  @give_up(try @late_runs(Clock.monotonic()).first(), took_too_long)
}

fn Voice.handle(edit self, event: children.Event<Int>) -> Outcome? {
  // A run collects all that its own child writes, and nothing from any other.
  claim every number, run in @runs {
    run.is_abandoned
      or ((old @runs).get(number) is some(earlier)
        and run.output
          == if event is :output(writer, bytes) and writer == number {
            earlier.output + bytes
          } else {
            earlier.output
          })
  }

  // A clip is all that one child wrote before it exited with 0, and has that child's prompt.
  claim if result is some(:made(prompt, clip)) {
    event is :exited(number, ending)
      and ending.status is :exited(0)
      and ending.complete
      and (old @runs).get(number) is some(run)
      and not run.is_abandoned
      and prompt == run.prompt
      and is_raw_sound(run.output, clip)
  }

  // No run is refused for its length unless it has written over five minutes of sound.
  claim if result is not none and event is :output(number, bytes) {
    (old @runs).get(number) is some(run) and run.output.size + bytes.size > 2 * 300 * @options.rate
  }

  match event {
    :output(number, bytes) => {
      edit run = @runs.get(number) else panic("every child has a run")
      if run.is_abandoned { return none }
      run.output.extend(bytes)
      if run.output.size / 2 <= max_clip_seconds * @options.rate { return none }
      @give_up(number, "it wrote over {max_clip_seconds}s of sound")
    }
    :exited(number, ending) => {
      run = @runs.swap_remove(number) else panic("every child has a run")
      if run.is_abandoned { return none }
      outcome = run.outcome(ending)
      if outcome is :failed(prompt, reason) { @failure(number, prompt, reason) } else { outcome }
    }
    :error(_, _) | :writable(_) => none
  }
}

// Fails a run that has passed a limit.
fn Voice.give_up(edit self, number: Int, reason: LogLine) -> Outcome {
  claim result is :failed(prompt, _) | :crowded_out(prompt)
    and (old @runs).get(number)?.prompt == prompt

  edit run = @runs.get(number) else panic("every child has a run")
  @children.stop(number)
  run.abandon()
  @failure(number, run.prompt, reason)
}

// A child is only blamed if it had the voice to itself.
fn Voice.failure(self, number: Int, prompt: Prompt, reason: LogLine) -> Outcome {
  if @lone_child == number { :failed(prompt, reason) } else { :crowded_out(prompt) }
}

fn Run.abandon(edit self) {
  @is_abandoned = true
  @output = []
}

fn Run.outcome(self, ending: exec.RunResult) -> Outcome {
  // A voice that did nothing wrong isn't refused.
  claim if ending.status is :exited(0)
      and ending.complete
      and @output.size % 2 == 0
      and @output.size > 0 {
    result is :made(_, _)
  }

  reason: LogLine = match ending.status {
    :exited(0) if not ending.complete => "it left a process running"
    :exited(0) if @output.is_empty() => "it wrote no sound"
    :exited(0) if @output.size % 2 != 0 => "it stopped halfway through a sample"
    :exited(0) => return :made(@prompt, decode(@output))
    :exited(code) => "it exited with {code}"
    :killed(signal) => "it was killed by signal {signal}"
    // Only a late run is stopped without being abandoned.
    :canceled | :timed_out => took_too_long
    :needs_terminal => "it needed the terminal"
    :too_large => "it was stopped"
    :not_runnable => return :cannot_run(@prompt, CannotRun { reason: "it isn't a program" })
    :failed(e) if e is :missing | :denied =>
      return :cannot_run(@prompt, CannotRun { reason: "{e}" })
    :failed(e) => "it didn't start: {e}"
  }

  :failed(@prompt, reason)
}

fn decode(bytes: [u8]) -> Clip {
  List.filled_by(bytes.size / 2, at => bytes.le16(at * 2) else panic("the sample is in range"))
}
