#!/usr/bin/env python3
"""Checks that planning a regrouping doesn't take much longer than reading the card does."""
import os
import subprocess

PROGRAM = os.environ["PROGRAM"]
PAGES = 1 << 19


def run(*arguments, script=""):
    """Returns the output, and the processor time, which depends little on the machine's load."""
    before = os.times()
    done = subprocess.run(
        [PROGRAM, "card", *arguments], input=script, text=True, check=True, stdout=subprocess.PIPE
    )
    after = os.times()
    seconds = sum(after[2:4]) - sum(before[2:4])
    return done.stdout, seconds


def put_all(keys, size, turn):
    run("apply", script="".join(f"put k{key:06} {str(turn % 10) * size}\n" for key in keys))


def plan(group_size, record_pages, least_saving):
    """Nearly fills a card, rewrites every record once, and then one in fourteen again."""
    with open("groups", "w") as groups:
        groups.write(f"page-size 128\ngroups 0-{PAGES - 1} of {group_size}\n")
    run("format", "groups", "--journal", "48")
    records = PAGES // 2 // record_pages
    for turn in range(2):
        put_all(range(records), record_pages * 83, turn)
        run("checkpoint")
    put_all([n * 7919 % records for n in range(records // 14)], record_pages * 83, 2)

    _, reading = run("check")
    output, planning = run("regroup", "--dry-run")
    os.remove("card")
    assert planning < 10 * reading + 1, (group_size, record_pages, planning, reading)
    assert int(output.split()[-2]) >= least_saving, (group_size, record_pages, output)


plan(group_size=4096, record_pages=40, least_saving=500_000)
