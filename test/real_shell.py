#!/usr/bin/env python3
"""Runs the built program, $PROGRAM, as a job of an interactive shell."""
import functools
import itertools
import os
import pty
import signal
import termios
import time
import unittest
from pathlib import Path

import support
from support import FolderTest, for_each, read

PROGRAMS = {
    "voice": "#!/bin/sh\necho yes > began\nhead -c 2 /dev/zero\n",
    "player": "#!/bin/sh\nif [ $(head -c 2 | wc -c) = 2 ]; then echo 1; cat > /dev/null; fi\n",
    # It makes no guesses, since a shell never sees a job stop if that catches a child in vfork.
    "prompts": '#!/bin/sh\necho $$ > pid\nexec "$PROGRAM" exercise --guesses 0 --voice ./voice'
               ' --player ./player --log cues.csv --results results.csv --rate 1000\n',
}

wait_until = functools.partial(support.wait_until, seconds=10)


class RealShell(FolderTest):
    exercise = "step coffee\nwait 2s\ncue kuh\ncue coffee\n"
    programs = PROGRAMS

    def start(self, redirection=""):
        # With no line editing, the shell leaves the terminal in its usual mode.
        shell, self.keyboard = pty.fork()
        if shell == 0:
            os.execvp("bash", ["bash", "--norc", "--noediting", "+o", "history", "-i"])
        self.addCleanup(os.waitpid, shell, 0)
        self.addCleanup(os.close, self.keyboard)
        self.shell = shell
        self.usual_modes = self.modes()
        self.type(f"./prompts {redirection}\n")
        wait_until(lambda: read("began"))
        self.job = os.tcgetpgrp(self.keyboard)

    def type(self, text):
        os.write(self.keyboard, text.encode())

    def modes(self):
        return termios.tcgetattr(self.keyboard)

    def suspend(self, kind=signal.SIGSTOP):
        os.killpg(self.job, kind)
        wait_until(lambda: os.tcgetpgrp(self.keyboard) == self.shell)
        wait_until(lambda: self.modes() == self.usual_modes)

    def resume(self, command="fg"):
        self.type(f"{command}\n")
        wait_until(lambda: self.modes()[3] & (termios.ICANON | termios.ECHO) == 0)

    def expect_end(self, result):
        wait_until(lambda: not Path("/proc", read("pid").strip()).exists())
        self.assertIn(f",coffee,{result},", read("results.csv"))
        self.assertEqual(self.modes(), self.usual_modes)

    def test_an_answer_after_a_suspension(self):
        self.start()
        self.suspend()
        self.resume()
        self.type("y")
        self.expect_end("said it,0")

    def test_a_hush_after_a_suspension(self):
        self.start()
        self.suspend(signal.SIGTSTP)
        self.resume()
        self.type("h")
        time.sleep(2.2)
        self.type("q")
        self.expect_end("stopped,0")

    @for_each(itertools.product(
        ["", "> screen", "| cat"], [signal.SIGTSTP, signal.SIGSTOP], ["fg", "bg; sleep 0.1; fg"]
    ))
    def test_keys_work_after_any_suspension_wherever_the_screen_goes(
        self, redirection, kind, command
    ):
        self.start(redirection)
        self.type("h")
        for _ in range(2):
            time.sleep(0.05)
            self.suspend(kind)
            self.resume(command)
        self.type("y")
        self.expect_end("said it,0")

    @for_each([("",), ("> screen",)])
    def test_a_hush_that_is_typed_along_with_fg_comes_before_an_overdue_hint(self, redirection):
        self.start(redirection)
        self.suspend()
        time.sleep(2)
        self.type("fg\nh")
        wait_until(lambda: self.modes() != self.usual_modes)
        time.sleep(0.3)
        self.type("q")
        self.expect_end("stopped,0")

    @for_each(itertools.product(["", "> screen"], ["", "bg; sleep 0.1;"]))
    def test_a_suspended_job_can_be_killed_without_losing_its_result(self, redirection, command):
        self.start(redirection)
        self.suspend()
        self.type(f"{command} kill %1\n")
        self.expect_end("stopped,0")


unittest.main()
