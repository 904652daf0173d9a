#!/usr/bin/env python3
"""Checks that a move limit takes at most three times as long as no limit.

It takes about ten minutes, so the gate doesn't run it. Run it on a quiet machine, in an empty folder,
with the built program's path in PROGRAM.
"""
import random
import sys
from pathlib import Path

sys.path.insert(0, str(Path(__file__).resolve().parent.parent / "test"))
from program import run
from trials import Trial, make_test, write_files


def sparse_trial(test_count, first_is_needed):
    """Each of 2,000 drives fails about one test in a thousand."""
    rng, names = random.Random(1), [f"t{n}" for n in range(test_count)]
    tests = {}
    for name in names:
        after = ["t0"] if first_is_needed and name != "t0" else []
        tests[name] = make_test(rng.randint(1, 90), rng.choice([25, 25, 55, 5]), after)
    drives = [{name for name in names if rng.random() < 0.001} for _ in range(2000)]
    return Trial(tests, drives, is_listed_backward=False)


def check(test_count, limits, first_is_needed=False):
    trial = sparse_trial(test_count, first_is_needed)
    write_files(trial)
    _, unlimited = run(trial.slot)
    for limit in limits:
        _, limited = run(trial.slot, ["--moves", str(limit)], timeout=3 * unlimited)
        print(f"{test_count} tests took {limited:.0f} s with a limit of {limit}, and {unlimited:.0f} s with none")


if __name__ == "__main__":
    for test_count in (125, 250, 500, 750):
        check(test_count, [20])
    check(1000, [1, 2, 1000])
    check(1000, [100], first_is_needed=True)
