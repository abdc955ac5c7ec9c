#!/usr/bin/env python3
"""Runs README.md's example, and checks that each command prints what's shown below it."""
import os
import pathlib
import re
import subprocess

from program import PROGRAM

readme = (pathlib.Path(__file__).resolve().parent.parent / "README.md").read_text()
example = "".join(re.findall(r"^```console\n(.*?)^```$", readme, re.MULTILINE | re.DOTALL))
steps = [step.split("\n", 1) for step in re.split(r"^\$ ", example, flags=re.MULTILINE)[1:]]
assert steps, "README.md has no example"

os.mkdir("commands")
os.symlink(PROGRAM, "commands/neighbors")
os.environ["PATH"] = os.path.abspath("commands") + os.pathsep + os.environ["PATH"]
for command, shown in steps:
    done = subprocess.run(
        command, shell=True, text=True, stdout=subprocess.PIPE, stderr=subprocess.STDOUT
    )
    assert done.stdout == shown, (command, done.stdout)
