#!/usr/bin/env python3
"""Usage: slow/speed.py REVISION [WORD]

Builds speed.stet against that revision and against this folder, and runs the two in turns on one
core. Fails if their answers differ, or if any work is measurably slower here. With WORD, it only
runs the work that has that in its name.
"""

import os
import shutil
import statistics
import subprocess
import sys
import tempfile
from pathlib import Path

TOP = Path(__file__).resolve().parent.parent

# Two copies of one build come within about 4% of each other.
NOISE = 0.05

# Work that looks slower gets more batches, since a busy machine can spoil one.
RUNS_PER_BATCH, MAX_BATCHES = 25, 4

ARABIC = "zero: n = 0; one: n = 1; two: n = 2; few: n % 100 = 3..10; many: n % 100 = 11..99"


def exact(numbers):
    return [f"={number}" for number in numbers] + ["*"]


def going_round(counts, size):
    return [counts[at % len(counts)] for at in range(size)]


def all_work():
    """Yields a name, speed.stet's work, the rules, the variants' keys and each call's counts."""
    days = going_round(range(400), 60_000)
    yield "choose among 300", "choose", ARABIC, exact(range(300)), days
    yield "choose among 3,000", "choose", ARABIC, exact(range(3000)), going_round(range(4000), 8000)
    yield "fill among 300", "fill", ARABIC, exact(range(300)), days
    yield "missing, 6 arguments", "missing", ARABIC, ["* * * * * *"], [""]


def build(revision, folder):
    old = folder / "source"
    (old / "slow").mkdir(parents=True)
    archive = subprocess.check_output(["git", "archive", revision], cwd=TOP)
    subprocess.run(["tar", "-x"], input=archive, cwd=old, check=True)
    shutil.copy(TOP / "slow/speed.stet", old / "slow")

    programs = [folder / "old", folder / "new"]
    for source, program in zip([old, TOP], programs):
        subprocess.run(["stet", "build", "slow/speed.stet", "-o", program], cwd=source, check=True)

    return programs


def run(program, work, text):
    output = subprocess.run([program, work], input=text, stdout=subprocess.PIPE, check=True).stdout
    answers, microseconds = output.rsplit(maxsplit=1)
    return answers, int(microseconds)


def compare(programs, name, work, text):
    """Prints each build's least time and the median difference, and returns whether it's slower."""
    old, new = [], []
    for _ in range(MAX_BATCHES):
        for turn in range(RUNS_PER_BATCH):
            order = 1 if turn % 2 else -1
            before, after = [run(program, work, text) for program in programs[::order]][::order]
            if before[0] != after[0]:
                sys.exit(f"{name}: the answers differ")
            old.append(before[1])
            new.append(after[1])

        difference = statistics.median(after / before - 1 for before, after in zip(old, new))
        if difference <= NOISE:
            break

    is_slower = difference > NOISE
    times = f"{min(old) / 1000:6.1f} ms {min(new) / 1000:6.1f} ms {difference:+5.0%}"
    print(f"{name:42} {times}{'  SLOWER' if is_slower else ''}", flush=True)
    return is_slower


def main(revision, word=""):
    has_failed = False
    with tempfile.TemporaryDirectory() as folder:
        programs = build(revision, Path(folder))
        os.sched_setaffinity(0, {max(os.sched_getaffinity(0))})
        for name, work, rules, variants, calls in all_work():
            if word in name:
                worded = [f"{keys}:#1 for {at}" for at, keys in enumerate(variants)]
                text = "".join(f"{line}\n" for line in [rules, *worded, "---", *calls])
                has_failed |= compare(programs, name, work, text.encode())

    return has_failed


if __name__ == "__main__":
    sys.exit(main(*sys.argv[1:]) if len(sys.argv) in (2, 3) else __doc__)
