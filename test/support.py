"""What the scripts share."""
import functools
import os
import tempfile
import time
import unittest
from pathlib import Path


def wait_until(condition, seconds=30):
    deadline = time.monotonic() + seconds
    while not condition():
        assert time.monotonic() < deadline, "it didn't happen in time"
        time.sleep(0.005)


def read(name):
    return Path(name).read_text() if Path(name).exists() else ""


def for_each(cases):
    """Makes a separate test of each tuple of arguments, with its own setUp and cleanups."""
    class Tests:
        def __init__(self, test):
            self.test = test

        def __set_name__(self, owner, name):
            for number, case in enumerate(cases):
                setattr(owner, f"{name}_{number}", functools.partialmethod(self.test, *case))

    return Tests


class FolderTest(unittest.TestCase):
    """Runs each test in a new folder, which has its class's exercise and programs."""
    exercise: str
    programs: dict

    def setUp(self):
        self.addCleanup(os.chdir, os.getcwd())
        os.chdir(tempfile.mkdtemp(dir="."))
        Path("exercise").write_text(self.exercise)
        for name, script in self.programs.items():
            Path(name).write_text(script)
            Path(name).chmod(0o755)
