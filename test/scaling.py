#!/usr/bin/env python3
"""Checks that no kind of change to a large card takes much longer than filling it did."""
from program import run

RECORDS = 500_000
BATCH = 1000


def apply_to_each(line, numbers):
    """Returns the processor time that it took."""
    def commit(batch):
        return "begin\n" + "".join(line.format(number) for number in batch) + "commit\n"

    batches = (numbers[first:first + BATCH] for first in range(0, RECORDS, BATCH))
    return run("apply", script="".join(map(commit, batches))).user_seconds


with open("groups", "w") as groups:
    groups.write("page-size 128\ngroups 0-524287 of 32\n")

run("format", "groups")
oldest_first = range(RECORDS)
filling = apply_to_each("put k{} old\n", oldest_first)
for line, numbers in [
    ("put k{} new\n", oldest_first),
    ("delete k{}\n", oldest_first),
    ("put k{} again\n", oldest_first),
    ("delete k{}\n", oldest_first[::-1]),
]:
    seconds = apply_to_each(line, numbers)
    assert seconds < 8 * filling + 1, (line, numbers, seconds, filling)
