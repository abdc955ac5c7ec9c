#!/usr/bin/env python3
"""Checks that planning a regrouping doesn't take much longer than reading the card does."""
import itertools
import os

from program import run

PAGES = 1 << 19


def put_all(keys, pages, turn, span):
    """Gives each key a value of that many full pages. Each `span` of pages gets one commit."""
    value = str(turn % 10) * pages * 83
    run("apply", script="".join(
        "begin\n" + "".join(f"put k{key:06} {value}\n" for key in close) + "commit\n"
        for _, close in itertools.groupby(keys, lambda key: key * pages // span)
    ))
    run("checkpoint")


def scattered(records):
    """Every record is rewritten once, and then one in fourteen again."""
    return [range(records), [n * 7919 % records for n in range(records // 14)]]


def skewed(records):
    """Each turn rewrites fewer records, so the counts are of many sizes."""
    return [range(0, records, 16 * turn) for turn in range(1, 13)]


def rare(records):
    """Each turn rewrites a few, so that many moves are tried and few pay."""
    return [range(turn, records, 101) for turn in range(2)]


def check(group_size, record_pages, turns, span, least_saving):
    """Plans for a card whose home groups are about four fifths full."""
    with open("groups", "w") as groups:
        groups.write(f"page-size 128\ngroups 0-{PAGES - 1} of {group_size}\n")
    run("format", "groups", "--journal", str(PAGES * 3 // 8 // group_size))
    records = PAGES // 2 // record_pages
    for turn, keys in enumerate([range(records), *turns(records)]):
        put_all(keys, record_pages, turn, span)

    reading = run("check").seconds
    plan = run("regroup", "--dry-run")
    output, planning = plan.stdout, plan.seconds
    os.remove("card")
    case = (group_size, record_pages, turns.__name__)
    assert planning < 10 * reading + 0.5, (case, planning, reading)
    saving = 0 if output.startswith("nothing") else int(output.split()[-2])
    assert saving >= least_saving, (case, output)


# Each least saving is a little under that of a search which predicts every swap in full.
check(4096, 40, scattered, span=40, least_saving=500_000)
check(4096, 40, skewed, span=16384, least_saving=1_320_000)
check(256, 1, scattered, span=16384, least_saving=6_900)
check(256, 1, rare, span=16384, least_saving=500_000)
check(256, 3, scattered, span=16384, least_saving=0)
check(256, 40, skewed, span=16384, least_saving=115_000)
check(64, 3, skewed, span=16384, least_saving=505_000)
check(16, 1, skewed, span=16384, least_saving=378_000)
