#!/usr/bin/env python3
"""Runs the built program, $PROGRAM, with real pipes, signals and a terminal."""
import csv
import fcntl
import itertools
import os
import pty
import signal
import socket
import subprocess
import termios
import time
import unittest
from pathlib import Path

from support import FolderTest, for_each, read, wait_until

EXERCISE = "step one\ncue a\ncue b\nno three\nstep two\ncue c\nstep three\ncue d\n"
TIMED = "step one\nwait 1s\ncue a\ncue b\nno one\nstep two\ncue c\n"

# Writes its one-letter text 20,000 times, unless the test has made a file to say otherwise.
VOICE = """#!/bin/sh
read -r text
if [ -e "$text.sh" ]; then . "./$text.sh"; fi
head -c "${bytes:-20000}" /dev/zero | tr '\\0' "$text"
"""

# Keeps what it's sent, and confirms only what the test tells it to. So no test depends on timing.
PLAYER = """#!/bin/sh
echo $$ > player.pid
cat confirmations &
cat > received
wait
"""

# Makes one cue at a time, and needs a moment to free its lock.
LOCKING_VOICE = """#!/bin/bash
mkdir lock || exit 1
trap 'sleep 0.02; rmdir lock' EXIT
. ./voice
"""

FAST_PLAYER = """#!/usr/bin/env python3
import os
count = 0
while piece := os.read(0, 65536):
    count += len(piece)
    print(count // 2, flush=True)
"""


def is_running(pid_file):
    return Path("/proc", str(int(read(pid_file)))).exists()


def saved():
    rows = csv.DictReader(read("cues.csv").splitlines())
    return [(row["text"], row["result"], int(row["samples_played"])) for row in rows]


def results():
    rows = csv.DictReader(read("results.csv").splitlines())
    return [(row["step"], row["answer"], int(row["help"])) for row in rows]


def all_shown(keyboard, terminal):
    """Reads to a mark, since the end of a terminal's output may still be on its way."""
    os.write(terminal, b"\0")
    shown = b""
    while not shown.endswith(b"\0"):
        shown += os.read(keyboard, 4096)
    return shown


def hang_voice(text):
    Path(f"{text}.sh").write_text(f"trap '' TERM; sleep 60 & echo $! > {text}.pid; wait")


class RealChildren(FolderTest):
    """The helpers for the classes below, which sort the tests by the rules in NOTES.md."""
    exercise = EXERCISE
    programs = {"voice": VOICE, "player": PLAYER, "fast": FAST_PLAYER, "locking": LOCKING_VOICE}

    def setUp(self):
        super().setUp()
        os.mkfifo("confirmations")
        self.confirmations = open("confirmations", "r+b", buffering=0)
        self.addCleanup(self.confirmations.close)

    def start(self, options="--rate 8000", voice="./voice", player="./player",
              keys=subprocess.PIPE, screen=None, errors=None):
        arguments = f"exercise --voice {voice} --player {player} --log cues.csv {options}"
        with open("screen", "w") as screen_file, open("errors", "w") as errors_file:
            self.app = subprocess.Popen(
                [os.environ["PROGRAM"], *arguments.split()],
                stdin=keys,
                stdout=screen or screen_file,
                stderr=errors or errors_file,
                bufsize=0,
            )
        self.addCleanup(self.app.__exit__, None, None, None)
        self.addCleanup(self.app.kill)

    def start_timed(self, options="", **others):
        Path("exercise").write_text(TIMED)
        self.start(f"--rate 8000 --results results.csv {options}", **others)

    def choose(self, key):
        before = read("screen").count("Cue")
        self.app.stdin.write(key)
        wait_until(lambda: read("screen").count("Cue") > before)

    def confirm(self, count):
        self.confirmations.write(b"%d\n" % count)

    def expect_received(self, expected):
        wait_until(lambda: len(read("received")) >= len(expected))
        time.sleep(0.1)  # Give any excess time to arrive.
        self.assertTrue(read("received") == expected)

    def play_first_cue(self, script, options=""):
        """Runs a session of one cue, whose voice also runs `script`. Returns the time it took."""
        Path("cues.csv").unlink(missing_ok=True)
        Path("a.sh").write_text(script)
        began = time.monotonic()
        self.start(f"--guesses 0 {options}", player="./fast", keys=subprocess.DEVNULL)
        self.assertEqual(self.app.wait(30), 0)
        return time.monotonic() - began


class Skipping(RealChildren):
    """Rules 1 and 2."""

    def test_skip_allowance_and_last_sample(self):
        self.start()
        self.expect_received("aa" * 1600)
        self.confirm(100)
        self.expect_received("aa" * 1700)
        self.choose(b"k")
        for count in [*range(700, 11700, 1000), 11699]:
            self.confirm(count)
            self.expect_received("aa" * 1700 + "cc" * min(count - 100, 10000))
        wait_until(lambda: saved() == [("a", "cut short", 1700)])
        self.confirm(11700)
        wait_until(lambda: saved() == [("a", "cut short", 1700), ("c", "heard", 10000)])

    # It comes alone, and then after as many other keys as a terminal or a pipe can hold.
    @for_each([(False, 0), (True, 0), (False, 300), (True, 4094), (False, 65535)])
    def test_a_skip_that_arrives_with_a_confirmation(self, is_terminal, others):
        keys, keyboard = reversed(pty.openpty()) if is_terminal else os.pipe()
        self.start(keys=keys)
        self.expect_received("aa" * 1600)
        self.app.send_signal(signal.SIGSTOP)
        os.waitpid(self.app.pid, os.WUNTRACED)
        self.confirm(1000)
        os.write(keyboard, b"x" * others + b"k")
        time.sleep(0.1)  # Give the player time to pass the confirmation on.
        self.app.send_signal(signal.SIGCONT)
        self.expect_received("aa" * 1600 + "cc" * 1000)

    def test_nothing_is_left_to_write_after_a_skip_at_a_full_pipe(self):
        Path("a.sh").write_text("bytes=4000000")
        Path("player").write_text("#!/bin/sh\nhead -c 2 > received\nread go < confirmations\n"
                                  "cat >> received\nexit\n")
        self.start("--rate 200000 --allowance 10s")
        self.expect_received("aa")
        self.choose(b"k")
        self.confirm(0)
        wait_until(lambda: read("received").endswith("cc" * 10000))
        pipe_capacity = 16 * os.sysconf("SC_PAGE_SIZE")
        self.assertLessEqual(read("received").count("a"), pipe_capacity + 2)


class Guesses(RealChildren):
    """Rule 3."""

    def test_all_free_jobs_start_promptly_while_nothing_plays(self):
        Path("voice").write_text("#!/bin/sh\necho $$ >> started\nexec sleep 60\n")
        self.start("--jobs 8")
        wait_until(lambda: read("started"))
        hushed = time.monotonic()
        self.app.stdin.write(b"h")
        wait_until(lambda: len(read("started").split()) == 8)
        self.assertLess(time.monotonic() - hushed, 3)

    def test_a_request_kills_a_guess_and_all_that_it_started(self):
        hang_voice("b")
        hang_voice("d")
        self.start("--jobs 1")
        wait_until(lambda: read("b.pid"))
        self.choose(b"n")
        wait_until(lambda: read("d.pid") and not is_running("b.pid"))
        self.assertTrue(is_running("d.pid"))

    def test_a_guess_that_is_slow_to_die_does_not_fail_a_request(self):
        # A process that's killed keeps its lock until its memory has been freed.
        lock = "exec 9> lock; flock -n 9 || exit 1"
        hog = "import time; model = b'x' * 300_000_000; print(1, flush=True); time.sleep(60)"
        Path("b.sh").write_text(f'{lock}; python3 -c "{hog}" > loaded')
        Path("d.sh").write_text(f"echo $2 >> speeds; {lock}")
        self.start("--jobs 1", player="./fast")
        wait_until(lambda: saved() and read("loaded"))
        self.choose(b"n")
        self.app.stdin.close()
        self.assertEqual(self.app.wait(30), 0)
        self.assertEqual(saved(), [("a", "heard", 10000), ("d", "heard", 10000)])
        self.assertLessEqual(read("speeds").count("100"), 2)


class TheVoice(RealChildren):
    """Rule 5."""

    def test_a_voice_that_never_stops_writing(self):
        Path("a.sh").write_text("yes")
        self.start()
        wait_until(lambda: "it wrote over 300s of sound" in read("screen"))
        self.expect_received("")

    def test_a_voice_that_is_killed_after_writing_all_of_its_sound(self):
        Path("exercise").write_text("step coffee\nwait 2s\ncue kuh\ncue coffee\n")
        Path("kuh.sh").write_text("echo run >> runs; sleep 1; head -c 1000 /dev/zero; kill -9 $$")
        keyboard, terminal = pty.openpty()
        began = time.monotonic()
        self.start("--rate 1000 --guesses 0 --results results.csv", keys=terminal)
        message = "The voice failed: it was killed by signal 9. Press r to try again."
        wait_until(lambda: message in read("screen"))
        self.assertGreaterEqual(time.monotonic() - began, 3)
        os.write(keyboard, b"q")
        self.assertEqual(self.app.wait(30), 0)
        self.assertEqual((read("runs"), read("received")), ("run\nrun\n", ""))
        self.assertEqual(results(), [("coffee", "stopped", 0)])

    def test_a_voice_that_leaves_a_process_running(self):
        Path("a.sh").write_text("sleep 60 &")
        self.start()
        wait_until(lambda: "it left a process running" in read("screen"))
        self.expect_received("")

    def test_a_cue_is_ready_once_its_helper_has_ended(self):
        # The quickest of a few tries counts, since a busy machine can hold up any one of them.
        seconds = min(self.play_first_cue("sleep 0.1; sleep 0.2 &") for _ in range(3))
        self.assertEqual(saved(), [("a", "heard", 10000)])
        self.assertTrue(0.3 <= seconds < 1.1, seconds)

    def test_any_helper_has_a_second_to_end_and_no_longer(self):
        helpers = ["{} &", "{} > /dev/null &", "(setsid {} > /dev/null 2>&1 &)"]
        for helper, seconds in itertools.product(helpers, [0.05, 0.5, 5]):
            with self.subTest(helper=helper, seconds=seconds):
                command = f"sh -c 'echo $$ > helper.pid; exec sleep {seconds}'"
                taken = self.play_first_cue(helper.format(command))
                self.assertGreaterEqual(taken, min(seconds, 1))
                self.assertEqual(saved(), [("a", "heard", 10000)] if seconds < 1 else [])
                self.assertEqual("it left a process running" in read("screen"), seconds > 1)
                self.assertFalse(is_running("helper.pid"))

    def test_the_timeout_covers_a_helper_too(self):
        script = "sleep 1; sleep 0.8 &"
        self.assertGreaterEqual(self.play_first_cue(script), 1.8)
        self.assertEqual(saved(), [("a", "heard", 10000)])
        self.assertGreaterEqual(self.play_first_cue(script, "--timeout 1500ms"), 1.5)
        self.assertIn("it took too long", read("screen"))
        self.assertEqual(saved(), [])

    def test_a_voice_that_keeps_a_log_makes_every_cue(self):
        Path("exercise").write_text("".join(f"step {n}\ncue {n}\n" for n in range(100)))
        Path("voice").write_text("#!/bin/bash\nexec 2> >(tee -a voice.log >&2)\n"
                                 "sleep 0.01; head -c 100 /dev/zero\n")
        self.start("--guesses 0", player="./fast")
        for count in range(1, 101):
            wait_until(lambda: len(saved()) == count or "failed" in read("screen"))
            self.assertNotIn("failed", read("screen"))
            self.app.stdin.write(b"y")
        self.assertEqual(saved(), [(str(n), "heard", 50) for n in range(100)])

    def test_a_suspension_does_not_time_out_a_voice_that_finished(self):
        Path("a.sh").write_text("echo $$ > a.pid; until [ -e go ]; do sleep 0.01; done")
        self.start("--timeout 2s", player="./fast")
        wait_until(lambda: read("a.pid"))
        self.app.send_signal(signal.SIGSTOP)
        Path("go").touch()
        time.sleep(2.2)
        self.app.send_signal(signal.SIGCONT)
        wait_until(lambda: saved() == [("a", "heard", 10000)])


class TheList(RealChildren):
    """Rules 4 and 6."""

    def test_sigterm_waits_for_the_last_confirmation(self):
        self.start()
        self.expect_received("aa" * 1600)
        self.app.terminate()
        time.sleep(0.5)
        self.confirm(1600)
        self.assertEqual(self.app.wait(30), -signal.SIGTERM)
        self.assertEqual(saved(), [("a", "cut short", 1600)])
        self.assertEqual(read("errors"), "")

    def test_a_terminal_that_is_closed_loses_no_cue(self):
        keys, other_end = pty.openpty()
        self.start("--rate 8000 --allowance 2s", keys=keys)
        self.expect_received("aa" * 10000)
        os.close(other_end)
        time.sleep(0.5)
        self.confirm(10000)
        self.assertEqual(self.app.wait(30), -signal.SIGHUP)
        self.assertEqual(saved(), [("a", "heard", 10000)])

    def test_a_keyboard_that_fails_loses_no_cue(self):
        # Reading a socket fails once the other end is closed with something unread.
        keys, other_end = socket.socketpair()
        self.addCleanup(keys.close)
        keys.send(b"unread")
        self.start("--rate 8000 --allowance 2s", keys=keys)
        self.expect_received("aa" * 10000)
        other_end.close()
        time.sleep(0.5)
        self.confirm(10000)
        self.assertEqual(self.app.wait(30), 1)
        self.assertEqual(read("errors"), "prompts: can't read the keyboard\n")
        self.assertEqual(saved(), [("a", "heard", 10000)])

    def test_a_player_that_closes_its_input_and_lives_on(self):
        Path("player").write_text("#!/bin/sh\nhead -c 3200 > /dev/null\nexec <&-\n"
                                  "echo 1600\nsleep 60\n")
        self.start()
        self.assertEqual(self.app.wait(30), 1)
        self.assertEqual(read("errors"), "prompts: the player ended early\n")
        self.assertEqual(saved(), [("a", "cut short", 1600)])

    def test_a_locked_list_does_not_hold_up_the_sound(self):
        self.start("--rate 8000 --allowance 2s")
        self.expect_received("aa" * 10000)
        with open("cues.csv") as log:
            fcntl.flock(log, fcntl.LOCK_EX)
            self.confirm(10000)
            time.sleep(0.1)
            self.choose(b"m")
            self.expect_received("aa" * 10000 + "bb" * 10000)
            self.assertEqual(saved(), [])
        wait_until(lambda: saved() == [("a", "heard", 10000)])


class Hints(RealChildren):
    """Rule 7."""

    def test_a_wait_begins_at_the_last_confirmation(self):
        self.start_timed("--allowance 10s")
        self.expect_received("aa" * 10000)
        self.confirm(9999)
        time.sleep(1.5)
        confirmed = time.monotonic()
        self.confirm(10000)
        wait_until(lambda: "b" in read("received"))
        self.assertGreaterEqual(time.monotonic() - confirmed, 1)

    @for_each([(False,), (True,)])
    def test_a_waiting_hush_comes_before_a_hint_that_is_overdue(self, is_terminal):
        keys, keyboard = reversed(pty.openpty()) if is_terminal else os.pipe()
        self.start_timed(keys=keys)
        wait_until(lambda: "Your turn" in read("screen"))
        self.app.send_signal(signal.SIGSTOP)
        os.waitpid(self.app.pid, os.WUNTRACED)
        os.write(keyboard, b"h")
        time.sleep(1.2)
        self.app.send_signal(signal.SIGCONT)
        time.sleep(0.3)
        self.assertNotIn("Cue", read("screen"))
        self.expect_received("")


class Results(RealChildren):
    """Rule 8."""

    def test_help_that_is_confirmed_after_the_answer(self):
        self.start_timed()
        self.expect_received("aa" * 1600)
        self.choose(b"ny")
        time.sleep(0.2)
        self.assertEqual(results(), [])
        self.confirm(1)
        wait_until(lambda: results() == [("one", "not yet", 1), ("one", "said it", 0)])
        self.confirm(1600)
        wait_until(lambda: saved() == [("a", "cut short", 1600)])


class LeadIn(RealChildren):
    """Rule 9."""

    def test_a_skip_in_a_lead_in_and_the_first_sample_after_one(self):
        self.start("--rate 8000 --lead-in 250ms --results results.csv")
        self.expect_received("\0\0" * 1600)
        self.choose(b"k")
        # Blank sound can't raise the help, so the result doesn't wait for it to be confirmed.
        wait_until(lambda: results() == [("one", "skipped", 0)])
        self.confirm(1600)
        self.expect_received("\0\0" * 3200)
        self.confirm(3200)
        self.expect_received("\0\0" * (1600 + 2000) + "cc" * 1200)
        self.confirm(3601)
        self.confirmations.write(b"broken\n")
        self.assertEqual(self.app.wait(30), 1)
        self.assertEqual(saved(), [("c", "cut short", 1)])
        self.assertEqual(results(), [("one", "skipped", 0), ("two", "stopped", 1)])


class StoppedRuns(RealChildren):
    """Rule 10."""

    def test_a_stopped_guess_frees_its_lock_for_the_request(self):
        Path("b.sh").write_text("echo $$ > b.pid; sleep 60")
        self.start("--jobs 1 --guesses 1", voice="./locking", player="./fast")
        wait_until(lambda: saved() and read("b.pid"))
        self.choose(b"n")
        wait_until(lambda: saved() == [("a", "heard", 10000), ("d", "heard", 10000)])
        self.assertNotIn("failed", read("screen"))

    @for_each([(lambda test: test.app.stdin.write(b"q"), 0),
               (lambda test: test.confirm(1), 1),
               (lambda test: test.app.terminate(), -signal.SIGTERM),
               (lambda test: test.app.kill(), -signal.SIGKILL)])
    def test_a_voice_frees_its_lock_however_the_session_ends(self, end, code):
        Path("a.sh").write_text("echo $$ > a.pid; sleep 60")
        self.start(voice="./locking")
        wait_until(lambda: read("a.pid"))
        end(self)
        self.assertEqual(self.app.wait(30), code)
        wait_until(lambda: not is_running("a.pid"))
        self.assertFalse(Path("lock").exists())

    def test_a_voice_frees_its_lock_at_either_limit(self):
        for script, limit, reason in [("sleep 60", "500ms", "it took too long"),
                                      ("yes", "30s", "it wrote over 300s of sound")]:
            Path("a.sh").write_text(script)
            self.start(f"--rate 1000 --guesses 0 --timeout {limit}", voice="./locking")
            wait_until(lambda: reason in read("screen"))
            wait_until(lambda: not Path("lock").exists())

    def test_no_child_outlives_a_kill(self):
        hang_voice("a")
        self.start()
        wait_until(lambda: read("a.pid") and read("player.pid"))
        self.app.kill()
        wait_until(lambda: not is_running("a.pid") and not is_running("player.pid"))


class Keys(RealChildren):
    """Rule 11."""

    def test_a_terminal_needs_no_enter_and_is_restored_wherever_the_output_goes(self):
        keyboard, terminal = pty.openpty()
        modes = termios.tcgetattr(terminal)
        for screen, errors in itertools.product([terminal, subprocess.PIPE, None], repeat=2):
            Path("cues.csv").unlink(missing_ok=True)
            self.start(player="./fast", keys=terminal, screen=screen, errors=errors)
            wait_until(saved)
            os.write(keyboard, b"m")
            wait_until(lambda: len(saved()) == 2)
            os.write(keyboard, b"\x03")
            self.assertEqual(self.app.wait(30), 0)
            self.assertEqual(termios.tcgetattr(terminal), modes)

    def test_a_skip_needs_no_enter_when_the_screen_is_a_file(self):
        keyboard, terminal = pty.openpty()
        self.start(keys=terminal)
        self.expect_received("aa" * 1600)
        os.write(keyboard, b"k")
        time.sleep(0.5)
        self.confirm(1000)
        self.expect_received("aa" * 1600 + "cc" * 1000)

    @for_each(itertools.product([b"y", b"y\nh\nk", b"n" * 4000], [False, True]))
    def test_only_a_quit_counts_of_all_that_is_waiting_on_a_terminal(self, waiting, is_shown):
        keyboard, terminal = pty.openpty()
        for keys, last_row in [(waiting + b"q", ("one", "stopped", 0)),
                               (waiting, ("one", "stopped", 1))]:
            os.write(keyboard, keys)
            self.start_timed(player="./fast", keys=terminal,
                             screen=terminal if is_shown else None)
            if b"q" not in keys:
                wait_until(saved)
                os.write(keyboard, b"q")
            self.assertEqual(self.app.wait(30), 0)
            self.assertEqual(results(), [last_row])
            for name in ["cues.csv", "results.csv"]:
                Path(name).unlink()


class TheRightFile(RealChildren):
    """Rule 12."""

    @for_each(itertools.permutations(["results.csv", "cues.csv"]))
    def test_the_results_cannot_reach_the_list_by_a_link(self, link, target):
        os.symlink(target, link)
        self.start_timed()
        self.assertEqual(self.app.wait(30), 1)
        self.assertEqual(read("errors"), "prompts: --results names the list of cues\n")

    def test_a_list_that_is_replaced_while_it_is_locked_gets_no_row(self):
        self.start("--rate 8000 --allowance 2s")
        self.expect_received("aa" * 10000)
        with open("cues.csv") as log:
            fcntl.flock(log, fcntl.LOCK_EX)
            self.confirm(10000)
            time.sleep(0.2)
            os.rename("exercise", "cues.csv")
        self.assertEqual(self.app.wait(30), 1)
        self.assertEqual(read("cues.csv"), EXERCISE)

    def test_a_pipe_or_a_device_needs_no_header(self):
        command = "exercise --voice ./voice --player ./fast --log /dev/stderr --results /dev/null"
        ended = subprocess.run([os.environ["PROGRAM"], *command.split()], input=b"",
                               capture_output=True, timeout=30)
        self.assertEqual(ended.returncode, 0)
        self.assertIn(b",one,1,a,100,heard,10000,10000\n", ended.stderr)

    def test_both_files_get_the_usual_permissions(self):
        self.addCleanup(os.umask, os.umask(0o002))
        self.start_timed(player="./fast", keys=subprocess.DEVNULL)
        self.assertEqual(self.app.wait(30), 0)
        for name in ["cues.csv", "results.csv"]:
            self.assertEqual(Path(name).stat().st_mode & 0o777, 0o664)


class Messages(RealChildren):
    def test_missing_programs(self):
        for role in ["voice", "player"]:
            self.start(**{role: "./missing"})
            self.assertEqual(self.app.wait(30), 1)
            self.assertIn(f"prompts: can't run the {role}: ", read("errors"))

    def test_a_failed_guess_does_not_show_the_answer(self):
        Path("b.sh").write_text('echo "cannot say $text" >&2; echo $$ > b.pid; exit 1')
        keyboard, terminal = pty.openpty()
        self.start(player="./fast", keys=terminal, screen=terminal, errors=terminal)
        wait_until(lambda: read("b.pid"))
        os.write(keyboard, b"q")
        self.assertEqual(self.app.wait(30), 0)
        self.assertNotIn(b"cannot say", all_shown(keyboard, terminal))

    def test_the_messages_of_a_voice_can_go_to_a_file(self):
        Path("a.sh").write_text('echo "cannot say $text" >&2; exit 1')
        self.start("--guesses 0")
        wait_until(lambda: read("errors") == "cannot say a\n")

    def test_a_frozen_screen_holds_up_neither_the_sound_nor_the_list(self):
        keyboard, terminal = pty.openpty()
        self.start(player="./fast", keys=terminal, screen=terminal)
        wait_until(saved)
        termios.tcflow(terminal, termios.TCOOFF)  # This is what Scroll Lock does on a console.
        for rows, key in [(2, b"m"), (3, b"k")]:
            os.write(keyboard, key)
            wait_until(lambda: len(saved()) == rows)
        os.write(keyboard, b"q")
        termios.tcflow(terminal, termios.TCOON)
        self.assertEqual(self.app.wait(30), 0)
        self.assertRegex(all_shown(keyboard, terminal), b"(?s)Cue 1 of 2.*Cue 2 of 2.*Cue 1 of 1")


class LargestInputs(RealChildren):
    def test_the_longest_cue_with_the_largest_allowance(self):
        samples = 300 * 48000
        Path("a.sh").write_text(f"bytes={2 * samples}")
        self.start("--rate 48000 --allowance 10s", player="./fast")
        self.app.stdin.close()
        self.assertEqual(self.app.wait(60), 0)
        self.assertEqual(saved(), [("a", "heard", samples)])

    def test_as_many_answers_as_a_pipe_holds(self):
        self.start_timed(player="./fast")
        self.app.communicate(b"n" * 65536, timeout=60)
        self.assertEqual(self.app.returncode, 0)
        self.assertTrue(results() == [("one", "not yet", 0)] * 65536 + [("one", "stopped", 0)])

    def test_as_many_repeats_as_a_pipe_holds_with_the_longest_lead_in(self):
        self.start("--rate 768000 --lead-in 2s", player="./fast")
        wait_until(saved)
        self.app.stdin.write(b"r" * 65536)
        self.app.stdin.close()
        self.assertEqual(self.app.wait(60), 0)
        self.assertEqual(saved(), [("a", "heard", 10000)] * 2)


unittest.main()
