#!/usr/bin/env python3
"""Checks how good the moves are, on trials that are too large for the tests in src/."""
import random
from pathlib import Path

from checks import check
from model import can_run, count_moves, minutes_of
from trials import Trial, make_test, make_trial


def chain_among_75():
    """The last test catches most of the drives, and ends a chain of eight short ones."""
    minutes = [
        44, 46, 22, 36, 52, 51, 45, 39, 50, 42, 57, 33, 52, 28, 38, 28, 26, 59, 36, 54, 58, 29, 39, 26, 24, 41, 50,
        55, 26, 42, 47, 40, 59, 60, 33, 55, 50, 48, 53, 1, 36, 23, 55, 20, 1, 25, 45, 60, 20, 1, 59, 51, 41, 35, 1,
        40, 24, 32, 56, 1, 34, 35, 29, 54, 1, 48, 25, 25, 40, 1, 52, 51, 26, 39, 1,
    ]
    tests = {f"t{n}": make_test(minutes[n], after=[f"t{n - 5}"] if n in range(44, 75, 5) else []) for n in range(75)}
    return Trial(tests, [{f"t{n}"} for n in [74] * 20 + [37, 15, 43, 26, 67, 55, 38, 35]] + [set()])


def group_among_100():
    """The last test catches a fifth of the drives, and needs seven others that are far apart."""
    rng, names = random.Random(1), [f"t{n}" for n in range(100)]
    group = names[57::6]
    tests = {
        name: make_test(5) if name in group else make_test(rng.randint(5, 60), rng.choice([25, 25, 55, 5]))
        for name in names
    }
    tests["t99"].after = group[:-1]
    rates = {name: 0 for name in group} | {"t99": 0.2}
    return Trial(tests, [{name for name in names if rng.random() < rates.get(name, 0.002)} for _ in range(20_000)])


def drawn_trial(seed):
    """Two tests catch many drives, and each needs several quick ones, directly or through others."""
    rng = random.Random(seed)
    names = [f"t{n}" for n in range(rng.randint(50, 130))]
    tests = {name: make_test(rng.randint(5, 60), rng.choice([25, 25, 55, 5])) for name in names}
    rates = dict.fromkeys(names, 0.003)
    for _ in range(2):
        group = sorted(rng.sample(names, rng.randint(5, 14)), key=names.index)
        for name in group:
            tests[name] = make_test(rng.randint(1, 3), after=tests[name].after)
            rates[name] = 0
        for at, name in enumerate(group[:-1]):
            tests[rng.choice(group[at + 1 :])].after.append(name)
        rates[group[-1]] = rng.uniform(0.1, 0.4)
    return Trial(tests, [{name for name in names if rng.random() < rates[name]} for _ in range(300)])


def with_needs(tests, name):
    return {name}.union(*(with_needs(tests, needed) for needed in tests[name].after))


def check_against_each_test_first(trial):
    """No test that's put at the start with all that it needs can beat the new order, if that fits."""
    old = list(trial.tests)
    groups = [with_needs(trial.tests, name) for name in old]
    orders = [sorted(old, key=lambda name: name not in group) for group in groups]
    total, limit = min((minutes_of(trial, order), count_moves(old, order)) for order in orders)
    assert check_from_listed(trial, limit) <= total, (total, limit)


def check_no_spare_move(trial):
    """Putting a test elsewhere can't save a move at no cost, and a limit that fits is no slower."""
    old, total = list(trial.tests), check_from_listed(trial)
    new = saved_order()
    move_count = count_moves(old, new)
    for name in new:
        rest = [other for other in new if other != name]
        for at in range(len(new)):
            order = rest[:at] + [name] + rest[at:]
            if count_moves(old, order) < move_count and can_run(trial.tests, order):
                assert minutes_of(trial, order) > total, (name, at)
    assert check_from_listed(trial, move_count) <= total, (total, move_count)


def saved_order():
    return Path("order.csv").read_text().split()[1:]


def check_from_listed(trial, limit=None):
    return check(trial, current=list(trial.tests), limit=limit)


if __name__ == "__main__":
    assert check_from_listed(chain_among_75(), limit=8) == 16_103
    chain = [f"t{n}" for n in range(39, 75, 5)]
    assert saved_order() == chain + [f"t{n}" for n in range(75) if f"t{n}" not in chain]

    assert check_from_listed(group_among_100(), limit=8) <= 59_100_338

    for seed in range(4):
        check_against_each_test_first(drawn_trial(seed))

    # With so few failures, many tests catch nothing, and so many orders tie.
    for test_count in (20, 40, 90):
        check_no_spare_move(make_trial(test_count, 60, [5, 25, 55]))
