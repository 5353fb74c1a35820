// Runs the voice program in background children, one for each prompt.
import children
import exec
import system
import tasks
import ./moves { Prompt }
import ./playback { Clip, is_raw_sound }

// A voice that writes without end is stopped here, before it can fill the memory.
const max_clip_seconds = 300

// The time between the starts of two guesses, which is left for the keys and the player.
const start_gap = 5ms

// The time that a child has to clean up, between its SIGTERM and its SIGKILL.
const stop_grace = 250ms

// The time that a child's helpers have to end once it has exited. Its job lasts until they have.
const helper_time = 1s

pub data Options { program: Setting, rate: Int, time_limit: Duration }

pub type Outcome =
  | made(Prompt, Clip)
  | failed(Prompt, reason: LogLine)
  | crowded_out(Prompt)  // It failed, but another child may have been in its way.
  | cannot_run(Prompt, CannotRun)

// The program itself is at fault, so no prompt can be made.
pub data CannotRun { reason: LogLine }

pub CannotRun is Shown {
  fn text(self) -> LogLine { "can't run the voice: {@reason}" }
}

data Job { prompt: Prompt, deadline: MonotonicTime, output: List<u8> = [] }

pub type Voice {
  options: Options,
  // Children are known by number, since one that was stopped may still be exiting when its prompt
  // is started again. It has no job, so what it writes is dropped.
  children: children.Children<Int>,
  jobs: Map<Int, Job> = Map(),
  next_number: Int = 0,
  // This includes those that were stopped, until they've gone.
  child_count: Int = 0,
  // The newest child, if all the others had gone when it was started.
  lone_child: Int? = none,
  // The prompt that has just been crowded out. If it's wanted again, it's run with no other child.
  retry: Prompt? = none,
  has_more_to_start: Bool = false,
}
  claim every number, _ in @jobs { number < @next_number }
  // A number never passes to another prompt, even once its child has gone.
  claim every method {
    @next_number >= old @next_number and every number, job in @jobs {
      number >= old @next_number or (old @jobs).get(number)?.prompt == job.prompt
    }
  }

pub fn Voice.new(options: Options) -> Voice {
  // A child is sent its text in one go, which needs no room in the queue.
  Voice { options, children: children.Children<Int>.new(0) }
}

pub fn Voice.running(self) -> List<Prompt> { @jobs.map((_, job) => job.prompt) }

spec fn Voice.is_working_on(self, prompt: Prompt) -> Bool {
  any _, job in @jobs { job.prompt == prompt }
}

// Makes `prompts` all that's being worked on. The other children are stopped before any is started.
// If several are missing, this starts only the first, so call it again after each `wait`.
// Only the `urgent` one is started while there are `jobs` children, counting the stopped ones.
pub fn Voice.work_on(
  edit self,
  prompts: [Prompt],
  jobs: Size = Size.largest(),
  urgent: Prompt? = none,
) {
  claim every _, job in @jobs { prompts.has(job.prompt) }
  claim if @has_more_to_start {
    prompts.size > 1 and Voice.start called
  } else {
    every prompt in prompts {
      @is_working_on(prompt) or @retry == prompt or (urgent != prompt and @child_count >= jobs)
    }
  }

  claim before Voice.start(_, prompt) { urgent == prompt or old @child_count < jobs }
  claim if @retry is some(prompt) { old @retry == prompt and prompts == [prompt] }
  claim every number, job in old @jobs {
    prompts.has(job.prompt) or children.Children<Int>.stop(_, number) called
  }

  claim before children.Children.stop(_, _) { Voice.start never called }

  // Nothing else is attended to during a start, which takes a millisecond or so.
  claim Voice.start.calls.size <= 1

  for number, job in @jobs {
    if not prompts.has(job.prompt) { @children.stop(number) }
  }

  @jobs.retain((_, job) => prompts.has(job.prompt))

  @has_more_to_start = false
  if @retry is some(prompt) and prompts == [prompt] and not @children.is_empty() { return }
  @retry = none

  running = @running()
  has_room = @child_count < jobs
  missing = prompts.filter(prompt => not running.has(prompt) and (has_room or urgent == prompt))
  if missing.first() is some(prompt) { @start(prompt) }
  @has_more_to_start = missing.size > 1
}

fn Voice.start(edit self, prompt: Prompt) {
  // The new job has the number of the child that's sent its text.
  claim @next_number == old @next_number + 1
  claim every number: Int {
    if number == old @next_number {
      @jobs.get(number) is some(job) and job.prompt == prompt and job.output.is_empty()
    } else {
      @jobs.get(number) == (old @jobs).get(number)
    }
  }

  claim before children.Children<Int>.add(_, number) { number == old @next_number }
  claim before children.Children<Int>.send(_, number, text) {
    number == old @next_number and text == "{prompt.text}\n"
  }

  // Nothing that the child writes goes to the terminal, where it could give the word away.
  claim before exec.start(_, given) {
    given.output is :pipe
      and (given.error is :discard or last Terminal.is_terminal(:error) returned false)
  }

  options = exec.Start {
    input: :pipe,
    output: :pipe,
    error: if Terminal.is_terminal(:error) { :discard } else { :inherit },
    // It's usually a script, and stopping it has to stop the synthesizer too.
    group: :tree(helper_time),
    ends_group: :after(stop_grace),
    parent_death_signal: :term,  // It gets its grace even after a second Ctrl-C, or a crash.
    input_permit: exec.any_input(),
  }

  number = @next_number
  @next_number += 1
  @child_count += 1
  @lone_child = if @children.is_empty() { number } else { none }
  command: Command = "{@options.program} {@options.rate} {prompt.speed.percent}"
  stop = exec.StopOptions { grace: stop_grace }
  if not @children.add(number, exec.start(command, options), @options.time_limit, stop) {
    panic("a child's number is only used once")
  }

  @jobs[number] = Job { prompt, deadline: Clock.monotonic() + @options.time_limit }

  // If the child didn't start, its `exited` event will say why.
  _ = @children.send(number, "{prompt.text}\n")
  @children.close(number)
}

// Waits until a child has news, or `work_on` has more to do. A cancel loses nothing.
// A child that has outstayed its time limit or its grace is only dealt with in here.
pub fn Voice.wait(edit self) {
  tasks.limit_waits(if @has_more_to_start { start_gap } else { forever }, () => @children.wait())
}

// Stops every child, and waits until they've gone. Dropping the voice would kill them outright.
pub fn Voice.stop_all(edit self) {
  claim children.Children<Int>.stop_all called

  @jobs = Map()
  @children.stop_all()
}

pub fn Voice.next_outcome(edit self) -> Outcome? {
  claim if result is some(outcome) {
    last Voice.handle returned some(found) and identical(found, outcome)
  }

  while @next_event() is some(event) {
    if take @handle(event) is some(outcome) { return outcome }
  }

  none
}

fn Voice.next_event(edit self) -> children.Event<Int>? {
  if take @children.next() is some(event) {
    if event is :exited(_, _) { @child_count -= 1 }
    return event
  }

  // A job that's past a limit ends without waiting out its child's grace. Otherwise a request for
  // its prompt would take it over, and fail with it.
  now = Clock.monotonic()
  for number, job in @jobs {
    child = @children.child(number) else continue
    if job.is_too_long(@options.rate) or (now >= job.deadline and not Exec.has_ended(child)) {
      @children.stop(number)
      return :exited(number, exec.RunResult { status: :timed_out })
    }
  }

  none
}

fn Voice.handle(edit self, event: children.Event<Int>) -> Outcome? {
  // A job collects all that its own child writes, and nothing from any other.
  claim every number, job in @jobs {
    (old @jobs).get(number) is some(earlier)
      and job.output
        == if event is :output(writer, bytes) and writer == number {
          earlier.output + bytes
        } else {
          earlier.output
        }
  }

  // A clip is all that one child wrote before it exited with 0, and has that child's prompt.
  claim if result is some(:made(prompt, clip)) {
    event is :exited(number, ending)
      and ending.status is :exited(0)
      and ending.complete
      and (old @jobs).get(number) is some(job)
      and prompt == job.prompt
      and is_raw_sound(job.output, clip)
  }

  match event {
    :output(number, bytes) => {
      edit job = try @jobs.get(number)
      job.output.extend(bytes)
      none
    }
    :exited(number, ending) => {
      job = try @jobs.swap_remove(number)
      outcome = job.outcome(ending, @options.rate)
      if outcome is not :failed(_, _) or @lone_child == number { return outcome }
      @retry = job.prompt
      :crowded_out(job.prompt)
    }
    :error(_, _) | :writable(_) => none
  }
}

fn Job.is_too_long(self, rate: Int) -> Bool { @output.size / 2 > max_clip_seconds * rate }

fn Job.outcome(self, ending: exec.RunResult, rate: Int) -> Outcome {
  // A voice that did nothing wrong isn't refused.
  claim if ending.status is :exited(0)
      and ending.complete
      and @output.size % 2 == 0
      and 0 < @output.size <= 2 * 300 * rate {
    result is :made(_, _)
  }

  if @is_too_long(rate) {
    return :failed(@prompt, "it wrote over {max_clip_seconds}s of sound")
  }

  reason: LogLine = match ending.status {
    :exited(0) if not ending.complete => "it left a process running"
    :exited(0) if @output.is_empty() => "it wrote no sound"
    :exited(0) if @output.size % 2 != 0 => "it stopped halfway through a sample"
    :exited(0) => return :made(@prompt, decode(@output))
    :exited(code) => "it exited with {code}"
    :killed(signal) => "it was killed by signal {signal}"
    :timed_out => "it took too long"
    :needs_terminal => "it needed the terminal"
    :too_large | :canceled => "it was stopped"
    :not_runnable => return :cannot_run(@prompt, CannotRun { reason: "it isn't a program" })
    :failed(e) if e is :missing | :denied =>
      return :cannot_run(@prompt, CannotRun { reason: "{e}" })
    :failed(e) => "it didn't start: {e}"
  }

  :failed(@prompt, reason)
}

fn decode(bytes: [u8]) -> Clip {
  List.filled_by(bytes.size / 2, at => bytes.le16(at * 2) else panic("the sample is in range"))
}
