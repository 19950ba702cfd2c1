#!/usr/bin/env python3
"""Usage: slow/speed.py REVISION [WORD]

Builds speed.stet against that revision and against this folder, and runs the two in turns on one
core. Fails if their answers differ, or if any work is measurably slower here. With WORD, it only
runs the work that has that in its name.
"""

import itertools
import os
import random
import shutil
import statistics
import subprocess
import sys
import tempfile
from pathlib import Path

TOP = Path(__file__).resolve().parent.parent

# Two copies of one build come within about 4% of each other.
NOISE = 0.05

# Work that looks slower gets more batches, since a busy machine can spoil one.
RUNS_PER_BATCH, MAX_BATCHES = 25, 4

ARABIC = "zero: n = 0; one: n = 1; two: n = 2; few: n % 100 = 3..10; many: n % 100 = 11..99"
ENGLISH = "one: i = 1 and v = 0"
CATEGORIES = ["zero", "one", "two", "few", "many", "other"]

# Comparing two numbers may be quick or slow according to where they differ.
SPELLINGS = {
    "whole numbers": lambda n: n,
    "years": lambda n: 1800 + n,
    "round numbers": lambda n: 1_000_000 + 1000 * n,
    "decimals": lambda n: f"5.{n:03}",
    "long, differing at the end": lambda n: 10**50 + n,
    "long, differing at the start": lambda n: n * 10**50,
}


def exact(numbers):
    return [f"={number}" for number in numbers] + ["*"]


def going_round(counts, size):
    return [counts[at % len(counts)] for at in range(size)]


def all_work():
    """Yields a name, speed.stet's work, the rules, the variants' keys and each call's counts."""
    days = going_round(range(400), 60_000)
    yield "choose among 300", "choose", ARABIC, exact(range(300)), days
    yield "choose among 3,000", "choose", ARABIC, exact(range(3000)), going_round(range(4000), 8000)
    yield "fill among 300", "fill", ARABIC, exact(range(300)), days
    yield "missing, 6 arguments", "missing", ARABIC, ["* * * * * *"], [""]
    yield "missing, 15 arguments", "missing", ENGLISH, ["* " * 15], [""]
    yield "hidden, 6 arguments", "hidden", ARABIC, ["* * * * * *"], [""]
    yield "samples", "samples", ARABIC, ["*"], [""] * 10

    rng = random.Random(0)
    for name, spell in SPELLINGS.items():
        keys = exact(map(spell, range(300)))
        for kind, numbers in [("named", range(300)), ("unnamed", range(300, 900))]:
            counts = [spell(number) for number in rng.choices(numbers, k=20_000)]
            yield f"choose, {kind} {name}", "choose", ARABIC, keys, counts

    pairs = itertools.product(range(20), repeat=2)
    triples = itertools.product(CATEGORIES, repeat=3)
    messages = {
        "3 variants": ["=0", "one", "*"],
        "30 keys": exact(range(30)),
        "300 keys in reverse": exact(range(300))[::-1],
        "3,000 keys": exact(range(3000)),
        "100,000 keys": exact(range(100_000)),
        "pairs of exact keys": [f"={a} ={b}" for a, b in pairs] + ["* *"],
        "exact keys first": [f"={n} * *" for n in range(300)] + ["* * *"],
        "exact keys last": [f"* ={n}" for n in range(300)] + ["* *"],
        "only categories": [" ".join(keys) for keys in triples] + ["* * *"],
    }

    for name, keys in messages.items():
        size = len(keys)
        calls = [
            " ".join(str(rng.randrange(size + 2)) for _ in keys[0].split())
            for _ in range(10_000_000 // (size + 30))
        ]
        yield f"choose, {name}", "choose", ARABIC, keys, calls
        yield f"fill, {name}", "fill", ARABIC, keys, calls
        yield f"make, {name}", "make", ARABIC, keys, [""] * (200_000 // size)
        if size < 10_000:  # A search of more would run out of steps.
            for search in ["missing", "hidden"]:
                yield f"{search}, {name}", search, ARABIC, keys, [""] * (1 + 1000 // (size + 30))


def build(revision, folder):
    old = folder / "source"
    (old / "slow").mkdir(parents=True)
    archive = subprocess.check_output(["git", "archive", revision], cwd=TOP)
    subprocess.run(["tar", "-x"], input=archive, cwd=old, check=True)
    shutil.copy(TOP / "slow/speed.stet", old / "slow")

    programs = [folder / "old", folder / "new"]
    for source, program in zip([old, TOP], programs):
        subprocess.run(["stet", "build", "slow/speed.stet", "-o", program], cwd=source, check=True)

    return programs


def run(program, work, text):
    output = subprocess.run([program, work], input=text, stdout=subprocess.PIPE, check=True).stdout
    answers, microseconds = output.rsplit(maxsplit=1)
    return answers, int(microseconds)


def compare(programs, name, work, text):
    """Prints each build's least time and the median difference, and returns whether it's slower."""
    old, new = [], []
    for _ in range(MAX_BATCHES):
        for turn in range(RUNS_PER_BATCH):
            order = 1 if turn % 2 else -1
            before, after = [run(program, work, text) for program in programs[::order]][::order]
            if before[0] != after[0]:
                sys.exit(f"{name}: the answers differ")
            old.append(before[1])
            new.append(after[1])

        difference = statistics.median(after / before - 1 for before, after in zip(old, new))
        if difference <= NOISE:
            break

    is_slower = difference > NOISE
    times = f"{min(old) / 1000:6.1f} ms {min(new) / 1000:6.1f} ms {difference:+5.0%}"
    print(f"{name:46} {times}{'  SLOWER' if is_slower else ''}", flush=True)
    return is_slower


def main(revision, word=""):
    has_failed = False
    with tempfile.TemporaryDirectory() as folder:
        programs = build(revision, Path(folder))
        os.sched_setaffinity(0, {max(os.sched_getaffinity(0))})
        for name, work, rules, variants, calls in all_work():
            if word in name:
                worded = [f"{keys}:#1 for {at}" for at, keys in enumerate(variants)]
                text = "".join(f"{line}\n" for line in [rules, *worded, "---", *calls])
                has_failed |= compare(programs, name, work, text.encode())

    return has_failed


if __name__ == "__main__":
    sys.exit(main(*sys.argv[1:]) if len(sys.argv) in (2, 3) else __doc__)
