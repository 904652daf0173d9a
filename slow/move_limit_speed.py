#!/usr/bin/env python3
"""Checks that a move limit takes at most three times as long as no limit.

It takes about ten minutes, so the gate doesn't run it. Run it on a quiet machine, in an empty folder,
with the built program's path in PROGRAM.
"""
import os
import random
import subprocess
import time


def write_trial(test_count, first_is_needed):
    """This is the trial in REVIEWS.md. With 1,000 tests, its drives fail about one each."""
    rng, names = random.Random(1), [f"t{n}" for n in range(test_count)]
    with open("tests.csv", "w") as file:
        print("test,minutes,celsius,after", file=file)
        for name in names:
            after = "t0" if first_is_needed and name != "t0" else ""
            print(name, rng.randint(1, 90), rng.choice([25, 25, 55, 5]), after, sep=",", file=file)

    with open("results.csv", "w") as file:
        print("drive", *names, sep=",", file=file)
        for serial in range(2000):
            print(serial, *("fail" if rng.random() < 0.001 else "pass" for _ in names), sep=",", file=file)


def seconds_of(options, timeout=None):
    arguments = f"tests.csv results.csv --heating 0.5 --cooling 1 {options}"
    started = time.monotonic()
    subprocess.run([os.environ["PROGRAM"], *arguments.split()], check=True, capture_output=True, timeout=timeout)
    return time.monotonic() - started


def check(test_count, limits, first_is_needed=False):
    write_trial(test_count, first_is_needed)
    unlimited = seconds_of("")
    for limit in limits:
        limited = seconds_of(f"--moves {limit}", timeout=3 * unlimited)
        print(f"{test_count} tests took {limited:.0f} s with a limit of {limit}, and {unlimited:.0f} s with none")


if __name__ == "__main__":
    for test_count in (125, 250, 500, 750):
        check(test_count, [20])
    check(1000, [1, 2, 1000])
    check(1000, [100], first_is_needed=True)
