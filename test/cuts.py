#!/usr/bin/env python3
"""Compares the built program with a dict while its power is cut, and while it's really killed."""
import os
import random
import subprocess
import time

from program import PROGRAM, run

rng = random.Random(1)


def records(card="card"):
    return dict(line.split(" ", 1) for line in run("list", card=card).stdout.splitlines())


def check_rescue(history, seed):
    """Rescues the card with some bad groups, and looks for a moment when it had those records."""
    chooser = random.Random(seed)
    groups = chooser.sample(range(24), chooser.choice([0, 1, 2, 12, 24]))
    groups += chooser.sample(range(24, 100), chooser.randint(0, 2))
    options = [word for group in groups for word in ("--bad-group", str(group))]
    checked = run(*options, "check", codes=(0, 4))
    assert checked.returncode == run(*options, "list", codes=(0, 4)).returncode, seed
    assert run(*options, "copy", "new", "--rescue").stdout.endswith(checked.stdout), seed
    rescued = records("new")
    os.remove("new")
    if "unreadable" in checked.stdout:
        assert any(rescued.items() <= state.items() for state in history), seed
    else:
        assert rescued in history, seed


def random_commits(count):
    """Each changes a few records, and mostly the same few. A value of `None` is a deletion."""
    def key():
        return f"k{rng.choice([3, 40, 77, 95]) if rng.random() < 0.85 else rng.randrange(100)}"

    def value():
        return None if rng.random() < 0.02 else str(rng.random()) * rng.choice([1, 1, 1, 9])

    return [{key(): value() for _ in range(rng.randint(1, 3))} for _ in range(count)]


def script_for(commits):
    def line(key, value):
        return f"delete {key}\n" if value is None else f"put {key} {value}\n"

    return "".join(
        "begin\n" + "".join(line(*change) for change in commit.items()) + "commit\n"
        for commit in commits
    )


def states(model, commits):
    """Yields the records before the commits, and after each."""
    yield model
    for commit in commits:
        model = {key: value for key, value in {**model, **commit}.items() if value is not None}
        yield model


# After the journal, each stretch of eight pages is two groups that are interleaved.
with open("groups", "w") as groups:
    groups.write("page-size 128\ngroups 0-95 of 4\n")
    for first in [start + odd for start in range(96, 400, 8) for odd in (0, 1)]:
        groups.write(f"group {first} {first + 2} {first + 4} {first + 6}\n")

run("format", "groups", "--journal", "24")
model = {f"k{number}": "old" for number in range(100)}
run("apply", script="".join(f"put {key} old\n" for key in model))

history = list(states({}, [{key: "old"} for key in model]))
for turn in range(300):
    commits = random_commits(12)
    script = script_for(commits)
    possible = list(states(model, commits))
    done = run("--cut-power-at", str(rng.randint(1, 40)), "apply", script=script, codes=(0, 3))
    if done.returncode == 0:
        expected = possible[-1]
    else:
        # The commit that was cut is lost, and every one before it is kept.
        line = int(done.stderr.split("line ")[1].split(",")[0])
        expected = possible[script.splitlines()[:line - 1].count("commit")]
    if turn % 10 == 9:
        run("--cut-power-at", str(rng.randint(1, 12)), "regroup", codes=(0, 3))
    model = records()
    assert model == expected, turn
    history += possible[:possible.index(expected) + 1]
    check_rescue(history, turn)

saved = int(run("stats").stdout.split("copies saved by regrouping: ")[1])
assert saved > 0, saved

for turn in range(20):
    commits = random_commits(500)
    with open("script", "w") as script:
        script.write(script_for(commits))
    process = subprocess.Popen([PROGRAM, "card", "apply", "script"])
    time.sleep(rng.random() * 0.04)
    process.kill()
    process.wait()
    found = records()
    assert found in states(model, commits), turn
    model = found

# Wipes come between more cut commits and moves, and often follow a wipe that was cut itself.
for turn in range(60):
    commits = [{"leaver": f"lesson {turn}"}, *random_commits(12), {"leaver": None}]
    run("--cut-power-at", str(rng.randint(1, 60)), "apply", script=script_for(commits), codes=(0, 3))
    run("--cut-power-at", str(rng.randint(1, 12)), "regroup", codes=(0, 3))
    model, counts = records(), run("map").stdout
    run("--cut-power-at", str(rng.randint(1, 40)), "wipe", codes=(0, 3))
    assert records() == model, turn
    assert run("wipe").stdout == "" and records() == model and run("map").stdout == counts, turn

    # The start of a value is always in one piece, at home.
    with open("card", "rb") as card:
        contents = card.read()
    words = [value[:16] for commit in commits for value in commit.values() if value] + ["leaver"]
    for word in words:
        is_kept = word in model or any(value.startswith(word) for value in model.values())
        assert (word.encode() in contents) == is_kept, (turn, word)

    checked = run("--bad-group", "0", "--bad-group", "1", "check", codes=(4,))
    assert checked.stdout.splitlines()[1:] == [f"whole records: {len(model)}"], turn
