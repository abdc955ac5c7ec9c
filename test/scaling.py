#!/usr/bin/env python3
"""Checks that no kind of change to a large card takes much longer than filling it did."""
import os
import subprocess

PROGRAM = os.environ["PROGRAM"]
RECORDS = 500_000
BATCH = 1000


def run(*arguments, script=""):
    """Returns the processor time that it took, which depends little on the machine's load."""
    before = os.times().children_user
    subprocess.run(
        [PROGRAM, "card", *arguments], input=script, text=True, check=True, stdout=subprocess.DEVNULL
    )
    return os.times().children_user - before


def apply_to_each(line, numbers):
    def commit(batch):
        return "begin\n" + "".join(line.format(number) for number in batch) + "commit\n"

    batches = (numbers[first:first + BATCH] for first in range(0, RECORDS, BATCH))
    return run("apply", script="".join(map(commit, batches)))


with open("groups", "w") as groups:
    groups.write("page-size 128\ngroups 0-524287 of 32\n")

run("format", "groups")
oldest_first = range(RECORDS)
filling = apply_to_each("put k{} old\n", oldest_first)
for line, numbers in [
    ("put k{} new\n", oldest_first),
    ("delete k{}\n", oldest_first),
    ("put k{} again\n", oldest_first),
    ("delete k{}\n", oldest_first[::-1]),
]:
    seconds = apply_to_each(line, numbers)
    assert seconds < 8 * filling + 1, (line, numbers, seconds, filling)
