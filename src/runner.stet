// The event loop. It waits for the learner, the player, the voice and the next hint at once.
import tasks
import ./cue_log
import ./failures { failure_of }
import ./key_parser { Action, KeyParser }
import ./keyboard { Keyboard }
import ./playback { ImpossibleCount, Playback, Played }
import ./player { Player }
import ./records { Row }
import ./results
import ./screen
import ./session { Session }
import ./voice { Voice }

pub type Runner {
  session: Session,
  voice: Voice,
  player: Player,
  keyboard: Keyboard,
  began: Moment,
}
  // These are here and not on Session, whose playback the runner lends to the player.
  claim @session.sends_only_latest()
  claim @session.waits_only_in_silence()

pub fn Runner.new(
  take session: Session,
  take voice: Voice,
  take player: Player,
  take keyboard: Keyboard,
) -> Runner {
  proved require session.sends_only_latest() and session.waits_only_in_silence()

  Runner { session, voice, player, keyboard, began: Clock.now() }
}

// Runs the session until it's over, or the task is canceled. However it ends, `save` has by then
// been given a row for each cue that was played, and for each visit.
pub fn Runner.run(edit self, save: fn(Row)) {
  claim Runner.save_last_rows called
  claim before Playback.confirm(_, _) { Runner.save_last_rows never called }

  // However the session ends, no run of the voice is left to be killed without its grace.
  claim after Voice.start returned _ { Voice.wait_for_exit called }

  // Nothing is printed from here, since a frozen screen would hold up the sound and the keys.
  claim never uses Console
  claim never uses Stdout

  // The cues that the player has finished with are saved before it's waited for again.
  claim before Player.wait(_) {
    after Player.listen returned _ { Runner.save_played called }
  }

  @follow_learner(save) catch e {
    // If this fails as well, the first failure is the one to report.
    @shut_down(has_player_failed: e is player.Fault(_) | ImpossibleCount(_), save) catch _ {}
    fail e
  }

  @shut_down(has_player_failed: false, save)
}

fn Runner.follow_learner(edit self, save: fn(Row)) {
  // Before each wait, the player has been fed, and the voice has been given the session's work.
  claim before Runner.handle_next_events(_) {
    Player.feed.calls.size > Runner.handle_next_events.calls.size
      and Voice.work_on.calls.size > Runner.handle_next_events.calls.size
  }

  // The keys get a turn between one start and the next.
  claim before Voice.work_on(_, _) {
    Voice.work_on.calls.size == Runner.handle_next_events.calls.size
  }

  claim before Voice.work_on(_, prompts) {
    last Session.voice_work returned work and prompts == work
  }

  claim before Session.voice_work(_, running, run_count) {
    last Voice.running returned prompts
      and running == prompts
      and last Voice.run_count returned count
      and run_count == count
  }

  claim before Runner.handle_next_events(_) { Runner.drop_earlier_keys.calls.size == 1 }

  @drop_earlier_keys()
  screen.show_help()
  screen.show_cue(@session)
  while not @is_done() {
    @player.feed(edit @session.playback)
    @voice.work_on(@session.voice_work(@voice.running(), @voice.run_count()))
    @begin_wait()
    @handle_next_events()
    @save_played(save)
  }
}

// What's already waiting on a terminal was typed before the learner saw the first step.
fn Runner.drop_earlier_keys(edit self) {
  claim before Stdin.read(_) { Terminal.is_terminal(:input) returned true }
  claim before Runner.act(_, action) { action is :quit }
  claim every KeyParser.read(_, _) returned actions { @session.is_over or not actions.has(:quit) }

  if @keyboard.drop_waiting_keys() { @act(:quit) }
}

fn Runner.begin_wait(edit self) {
  // A wait is never timed from before the silence was seen.
  claim before Session.begin_wait(_, since) { last Clock.monotonic returned now and since == now }

  @session.begin_wait(Clock.monotonic())
}

fn Runner.give_due_hint(edit self, now: MonotonicTime) {
  claim if not old @keyboard.has_input { Session.give_due_hint never called }

  if not @keyboard.has_input or tasks.is_canceled() { return }
  if @session.give_due_hint(now) { screen.show_cue(@session) }
}

// Every session ends here, whatever ended it. Unless the player is at fault, it goes on playing
// what it has, which belongs in the list too.
fn Runner.shut_down(edit self, has_player_failed: Bool, save: fn(Row)) {
  @session.end(Clock.monotonic())
  @voice.work_on([])
  failure = failure_of(() => if not has_player_failed { @drain_player(save) })
  @save_last_rows(save)
  @voice.wait_for_exit()
  if take failure is some(e) { fail e }
  if not has_player_failed { @player.wait_for_exit() }
}

// Waits for the player to confirm all that it has been sent, and saves each cue as it ends.
fn Runner.drain_player(edit self, save: fn(Row)) {
  @player.end_input()
  @save_played(save)

  // After a signal, a plain wait would return at once. `listen` gives up on a player that stalls.
  while @session.playback.unplayed() > 0 {
    (_, printed) =
      tasks.uncanceled(forever, () => tasks.race(() => @voice.wait(), () => @player.wait()))
    @player.listen(printed, edit @session.playback)
    @collect_clips()
    @save_played(save)
  }
}

fn Runner.save_played(edit self, save: fn(Row)) {
  claim after Playback.take_played(_) returned cues { Runner.save_rows(_, cues) called }
  claim Runner.save_rows.calls.size == 1

  played = @session.playback.take_played()
  @save_rows(played, save)
}

// Saves all that is left, once the player will confirm nothing more.
fn Runner.save_last_rows(edit self, save: fn(Row)) {
  proved require @session.is_over

  claim after Playback.take_remaining(_) returned cues { Runner.save_rows(_, cues) called }
  claim Runner.save_rows.calls.size == 1
  claim @session.is_over and @session.visits.unsettled.is_empty()

  remaining = @session.playback.take_remaining()
  @save_rows(remaining, save)
}

fn Runner.save_rows(edit self, cues: [Played], save: fn(Row)) {
  // Each cue gets one row, in order.
  claim cue_log.row.calls.size == cues.size
  claim before cue_log.row(played, _, _) { cues.get(cue_log.row.calls.size) == played }

  // The results are worked out from those same cues, and each gets one row, in order.
  claim Session.take_results.calls.size == 1
  claim last Session.take_results(_, cues) returned settled
    and results.row.calls.size == settled.size
  claim before results.row(each, _, _) {
    last Session.take_results returned settled and settled.get(results.row.calls.size) == each
  }

  claim identical(@session.playback, old @session.playback)
    and @session.is_over == old @session.is_over
  claim if @session.playback.reported() == @session.playback.sent {
    @session.visits.unsettled.is_empty()
  }

  for played in cues {
    save(:cue(cue_log.row(played, @session.exercise, Clock.now())))
  }

  for each in @session.take_results(cues) {
    save(:result(results.row(each, @session.exercise, @began)))
  }
}

// When the input ends, the last cue that it asked for is still played.
fn Runner.is_done(self) -> Bool {
  @session.is_over or tasks.is_canceled() or not (@keyboard.has_input or @session.is_busy())
}

fn Runner.handle_next_events(edit self) {
  // Nothing is sent in here, so every key that has been read takes effect before the next piece.
  claim Player.feed never called and Voice.work_on never called
  claim if succeeds {
    after Stdin.read(_) returned :ok(bytes) { KeyParser.read(_, bytes) called }
  }

  claim if succeeds {
    after KeyParser.read(_, _) returned actions { Runner.follow_keys(_, actions) called }
  }

  claim if succeeds {
    after KeyParser.expire(_) returned actions { Runner.follow_keys(_, actions) called }
  }

  // A hint is never judged by a time that's still to come.
  claim before Session.give_due_hint(_, time) {
    any Clock.monotonic returned reading { reading == time }
  }

  now = Clock.monotonic()
  until_hint = @session.time_until_hint(now) else forever
  (_, printed, found) = tasks.race(
    () => tasks.limit_waits(until_hint, () => @voice.wait()),
    () => @player.wait(),
    () => @keyboard.wait(),
  )

  input = @keyboard.listen(found)
  @player.listen(printed, edit @session.playback)
  @collect_clips()
  match input {
    :typed(actions) => @follow_keys(actions)
    // A hint is only given if no key was found after it fell due, so that it can't overtake a hush
    // or the end of input. One that fell due during the race is given on the next turn.
    :idle(actions) => {
      @follow_keys(actions)
      @give_due_hint(now)
    }
    :ended => {}
    :unreadable => fail keyboard.Unreadable {}
  }
}

fn Runner.collect_clips(edit self) {
  // The session is only given what the voice has just made, with the prompt that it was made for.
  claim before Session.add_clip(_, prompt, clip) {
    last Voice.next_outcome returned some(:made(made_for, made))
      and made_for == prompt
      and made == clip
  }

  // A failure is only held against the prompt that failed.
  claim before Session.add_failure(_, prompt) {
    last Voice.next_outcome returned some(outcome)
      and outcome is :failed(failed, _) | :cannot_run(failed, _)
      and failed == prompt
  }

  claim before Session.add_crowding(_, prompt) {
    last Voice.next_outcome returned some(:crowded_out(failed)) and failed == prompt
  }

  // Unless the learner is waiting for it, nothing that the voice does touches their cue, or ends
  // their session.
  claim if old @session.awaited is none {
    succeeds and identical(@session.playback, old @session.playback)
  }

  while @voice.next_outcome() is some(outcome) {
    match take outcome {
      :made(prompt, clip) => @session.add_clip(prompt, clip)
      :failed(prompt, reason) => if @session.add_failure(prompt) { screen.show_failure(reason) }
      :crowded_out(prompt) => @session.add_crowding(prompt)
      :cannot_run(prompt, cause) => if @session.add_failure(prompt) { fail cause }
    }
  }
}

fn Runner.follow_keys(edit self, actions: [Action]) {
  // Each key is acted on once, and in order.
  claim Runner.act.calls.size == actions.size
  claim before Runner.act(_, action) { actions.get(Runner.act.calls.size) == action }

  for action in actions { @act(action) }
}

fn Runner.act(edit self, action: Action) {
  // A key that comes after the end does nothing, even if it was read along with the last one.
  claim if old @session.is_over {
    identical(self, old self) and screen.show_cue never called
  } else {
    match action {
      :choose(choice) => Session.choose(_, choice) called and Session.choose.calls.size == 1
      :hush => not @session.is_busy() and not @session.is_hint_coming() and not @session.is_over
      :quit => not @session.is_busy() and @session.is_over
    }
  }

  if @session.is_over { return }
  match action {
    :choose(choice) => {
      @session.choose(choice, Clock.monotonic())
      if not @session.is_over { screen.show_cue(@session) }
    }
    :hush => @session.hush()
    :quit => @session.end(Clock.monotonic())
  }
}
