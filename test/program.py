"""Runs the built program for the scripts in this folder. It isn't a test itself."""
import os
import subprocess
from typing import NamedTuple

PROGRAM = os.environ["PROGRAM"]


class Outcome(NamedTuple):
    """The times are the processor's, which depend little on the machine's load."""
    returncode: int
    stdout: str
    stderr: str
    user_seconds: float
    system_seconds: float

    @property
    def seconds(self):
        return self.user_seconds + self.system_seconds


def run(*arguments, script="", codes=(0,), card="card"):
    """Runs a command with `script` as its input, and checks that it exits with one of `codes`."""
    before = os.times()
    done = subprocess.run([PROGRAM, card, *arguments], input=script, capture_output=True, text=True)
    after = os.times()
    assert done.returncode in codes, (arguments, done.returncode, done.stderr)
    return Outcome(
        done.returncode,
        done.stdout,
        done.stderr,
        user_seconds=after.children_user - before.children_user,
        system_seconds=after.children_system - before.children_system,
    )
