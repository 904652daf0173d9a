#!/usr/bin/env python3
"""Runs the built program, $PROGRAM, on large trials, and checks each report by a replay of its own."""
import random
from dataclasses import replace
from decimal import Decimal

from checks import check
from model import least_minutes
from trials import Slot, make_trial

SLOT = Slot(room=22, heating=Decimal("0.4"), cooling=Decimal("0.75"))


def trial_of(test_count, drive_count, temperatures=(5, 25, 40, 60)):
    return make_trial(test_count, drive_count, temperatures, SLOT)


def blocked_tests(tests, failed):
    """The tests that need one that the drive failed."""
    stopped, blocked = set(failed), set()
    for name, test in tests.items():
        if not stopped.isdisjoint(test.after):
            stopped.add(name)
            blocked.add(name)
    return blocked


def with_skips(trial):
    """Has each drive take only the tests that it could."""
    skips = [blocked_tests(trial.tests, failed) if failed else set() for failed in trial.drives]
    return replace(trial, drives=[failed - skipped for failed, skipped in zip(trial.drives, skips)], skips=skips)


def in_chains(chain_count, trial):
    names = list(trial.tests)
    tests = {
        name: replace(trial.tests[name], after=[names[n - chain_count]] if n >= chain_count else [])
        for n, name in enumerate(names)
    }
    return replace(trial, tests=tests)


def scattered(trial):
    """Makes almost every drive fail its own set of tests, which is the most work with a move limit."""
    rng = random.Random(1)
    return replace(trial, drives=[{name for name in trial.tests if rng.random() < 0.1} for _ in trial.drives])


def near_limit(trial):
    """Lengthens the tests until running them all on every drive takes just under 10^15 minutes."""
    factor = 999 * 10**12 // (len(trial.drives) * sum(test.minutes for test in trial.tests.values()))
    tests = {name: replace(test, minutes=test.minutes * factor) for name, test in trial.tests.items()}
    return replace(trial, tests=tests)


if __name__ == "__main__":
    check(trial_of(20, 100_000, range(0, 60, 3)))  # This is the most work for the exact search.
    check(trial_of(60, 100_000))
    check(trial_of(300, 10_000))
    check(near_limit(trial_of(60, 1000)))

    chains = in_chains(4, trial_of(20, 1000, [5, 25, 60]))
    assert check(chains) == least_minutes(chains)
    longest = near_limit(chains)
    assert check(longest) == least_minutes(longest)

    check(trial_of(20, 100_000, range(0, 60, 3)), limit=3)  # The most work for an exact limit.
    check(trial_of(300, 10_000), limit=1)
    check(scattered(trial_of(60, 20_000)), limit=10)

    skipping = with_skips(trial_of(60, 100_000))
    check(skipping)
    check(skipping, current=list(skipping.tests), limit=2)

    lot = trial_of(60, 20_000)
    totals = [check(lot, current=list(lot.tests), limit=limit) for limit in (1, 2, 10, 60)]
    assert totals == sorted(totals, reverse=True), totals
    assert totals[-1] <= check(lot, current=list(lot.tests)), totals
