#!/usr/bin/env python3
"""Runs the built program, $PROGRAM, on large trials, and checks each report by a replay of its own."""
import collections
import functools
import os
import random
import re
import subprocess
import time
from decimal import ROUND_HALF_UP, Decimal
from fractions import Fraction
from pathlib import Path

ROOM, HEATING, COOLING = 22, Decimal("0.4"), Decimal("0.75")


def make_trial(test_count, drive_count, temperatures):
    rng = random.Random(test_count)
    names = [f"t{n}" for n in range(test_count)]
    tests = {
        name: {
            "minutes": Decimal(rng.randint(1, 1200)) / 8,
            "celsius": temperatures[n % len(temperatures)],
            "after": [other for other in names[:n] if rng.randrange(test_count) == 0],
        }
        for n, name in enumerate(names)
    }

    # A tenth of the drives have a defect, which usually shows in each of a few tests.
    defects = [rng.sample(names, rng.randint(1, 5)) for _ in range(2 * test_count)]
    drives = [
        {name for name in rng.choice(defects) if rng.random() < 0.8} if rng.random() < 0.1 else set()
        for _ in range(drive_count)
    ]
    return tests, drives


def blocked_tests(tests, failed):
    """The tests that need one that the drive failed. Each test is listed after its prerequisites."""
    stopped, blocked = set(failed), set()
    for name, test in tests.items():
        if not stopped.isdisjoint(test["after"]):
            stopped.add(name)
            blocked.add(name)
    return blocked


def with_skips(tests, drives):
    """Returns the tests, and each drive's failures and skips if it only took the tests that it could."""
    skips = [blocked_tests(tests, failed) if failed else set() for failed in drives]
    return tests, [failed - skipped for failed, skipped in zip(drives, skips)], skips


def write_files(tests, drives, skips):
    with open("tests.csv", "w") as file:
        print("test,minutes,celsius,after", file=file)
        for name, test in reversed(tests.items()):
            print(name, test["minutes"], test["celsius"], ";".join(test["after"]), sep=",", file=file)

    with open("results.csv", "w") as file:
        print("drive", *tests, sep=",", file=file)
        for serial, (failed, skipped) in enumerate(zip(drives, skips)):
            cells = ",".join("fail" if name in failed else "skip" if name in skipped else "pass" for name in tests)
            print(serial, cells, sep=",", file=file)


def ramp(start, end):
    return HEATING * (end - start) if end > start else COOLING * (start - end)


def replay(tests, drives, order):
    """Returns the minutes testing, the minutes changing temperature, and each test's rejects."""
    testing, ramping, rejects, celsius = 0, 0, [], ROOM
    for name in order:
        test = tests[name]
        testing += len(drives) * test["minutes"]
        ramping += len(drives) * ramp(celsius, test["celsius"])
        celsius = test["celsius"]
        staying = [failed for failed in drives if name not in failed]
        rejects.append(len(drives) - len(staying))
        ramping += rejects[-1] * ramp(celsius, ROOM)
        drives = staying
    return testing, ramping + len(drives) * ramp(celsius, ROOM), rejects


def rounded(number, step):
    return number.quantize(Decimal(step), ROUND_HALF_UP)


def old_order(tests, drives):
    """Ranks by failures per minute, with ties as in the tests file, and brings prerequisites forward."""
    failures = collections.Counter(name for failed in drives for name in failed)
    ranking = sorted(reversed(tests), key=lambda name: -failures[name] / Fraction(tests[name]["minutes"]))
    order = []

    def place(name):
        if name not in order:
            for needed in sorted(tests[name]["after"], key=ranking.index):
                place(needed)
            order.append(name)

    for name in ranking:
        place(name)
    return order


def least_minutes(tests, drives):
    """Tries every order that can run. That's only quick if prerequisites rule most of them out."""

    @functools.cache
    def count_passing(done):
        return sum(failed.isdisjoint(done) for failed in drives)

    @functools.cache
    def minutes_left(done, celsius):
        if len(done) == len(tests):
            return count_passing(done) * ramp(celsius, ROOM)
        return min(
            count_passing(done) * (ramp(celsius, test["celsius"]) + test["minutes"])
            + (count_passing(done) - count_passing(done | {name})) * ramp(test["celsius"], ROOM)
            + minutes_left(done | {name}, test["celsius"])
            for name, test in tests.items()
            if name not in done and done.issuperset(test["after"])
        )

    return minutes_left(frozenset(), ROOM)


def in_chains(chain_count, tests, drives):
    names = list(tests)
    for n, name in enumerate(names):
        tests[name]["after"] = [names[n - chain_count]] if n >= chain_count else []
    return tests, drives


def scattered(tests, drives):
    """Makes almost every drive fail its own set of tests, which is the most work with a move limit."""
    rng = random.Random(1)
    return tests, [{name for name in tests if rng.random() < 0.1} for _ in drives]


def near_limit(tests, drives):
    """Lengthens the tests until running them all on every drive takes just under 10^15 minutes."""
    minutes = len(drives) * sum(test["minutes"] for test in tests.values())
    for test in tests.values():
        test["minutes"] *= 999 * 10**12 // minutes
    return tests, drives


def check_moves(lines, old, new, limit):
    """The moves have to be within the limit, and to make the new order from top to bottom."""
    assert limit is None or len(lines) <= limit, lines
    order = list(old)
    for line in lines:
        name, after = re.fullmatch(r'Move "(\w+)" to (?:the start|just after "(\w+)")\.', line).groups()
        order.remove(name)
        order.insert(order.index(after) + 1 if after else 0, name)
    assert order == new, lines


def order_text(order):
    return "".join(f"{row}\n" for row in ["test", *order])


def check(tests, drives, skips=None, current=None, limit=None):
    """Returns the new order's total."""
    write_files(tests, drives, skips or [set()] * len(drives))
    arguments = f"tests.csv results.csv --room {ROOM} --heating {HEATING} --cooling {COOLING}"
    if current:
        Path("order.csv").write_text(order_text(current))
        arguments += " --current order.csv --save order.csv"
    if limit is not None:
        arguments += f" --moves {limit}"
    started = time.monotonic()
    report = subprocess.check_output([os.environ["PROGRAM"], *arguments.split()], text=True)
    seconds = time.monotonic() - started
    print(f"{len(tests)} tests and {len(drives)} drives, with a limit of {limit}, took {seconds:.1f} s")

    *tables, totals, ending = report.replace(",", "").split("\n\n")
    tables = [[row.split() for row in table.splitlines()[2:]] for table in tables]
    orders = [[row[1] for row in table] for table in tables]
    assert orders[0] == (current or old_order(tests, drives)), orders[0]
    verdict, *moves = ending.splitlines()
    if current or limit is not None:
        check_moves(moves, *orders, limit)
    else:
        assert not moves, moves
    if current:
        assert Path("order.csv").read_text() == order_text(orders[1])
    for order in orders:
        assert sorted(order) == sorted(tests), order
        for at, name in enumerate(order):
            assert set(tests[name]["after"]) <= set(order[:at]), name

    def reported(label):
        return [Decimal(cell) for cell in re.search(f"^{label} (.*)", totals, re.MULTILINE)[1].split()]

    testing, ramping, rejects = map(list, zip(*(replay(tests, drives, order) for order in orders)))
    old, new = map(sum, zip(testing, ramping))
    assert [[int(row[-1]) for row in table] for table in tables] == rejects, tables
    assert reported("Drives tested") == [len(drives)] * 2, totals
    if skips:
        assert reported("Drives with a skip") == [sum(map(bool, skips))] * 2, totals
        assert f" {sum(map(bool, skips)):,}\nDrives passed" in report, report
    else:
        assert "skip" not in totals, totals
    assert reported("Drives passed") == [drives.count(set())] * 2, totals
    assert reported("Minutes testing") == testing, totals
    assert reported("Minutes changing temperature") == ramping, totals
    assert reported("Total minutes") == [old, new], totals
    assert reported("Slot hours") == [rounded(total / 60, "0.01") for total in (old, new)], totals

    saved = old - new
    amounts = [Decimal(number) for number in re.findall(r"\d+(?:\.\d+)?", verdict)]
    assert new < old and verdict.startswith("Use the new order."), verdict
    assert amounts == [rounded(saved / 60, "0.01"), saved, rounded(100 * saved / old, "0.1")], verdict
    return new


if __name__ == "__main__":
    check(*make_trial(20, 100_000, range(0, 60, 3)))  # This is the most work for the exact search.
    check(*make_trial(60, 100_000, [5, 25, 40, 60]))
    check(*make_trial(300, 10_000, [5, 25, 40, 60]))
    check(*near_limit(*make_trial(60, 1000, [5, 25, 40, 60])))

    chains = in_chains(4, *make_trial(20, 1000, [5, 25, 60]))
    assert check(*chains) == least_minutes(*chains)
    longest = near_limit(*chains)
    assert check(*longest) == least_minutes(*longest)

    check(*make_trial(20, 100_000, range(0, 60, 3)), limit=3)  # The most work for an exact limit.
    check(*make_trial(300, 10_000, [5, 25, 40, 60]), limit=1)
    check(*scattered(*make_trial(60, 20_000, [5, 25, 40, 60])), limit=10)

    skipping = with_skips(*make_trial(60, 100_000, [5, 25, 40, 60]))
    check(*skipping)
    check(*skipping, current=list(skipping[0]), limit=2)

    lot = make_trial(60, 20_000, [5, 25, 40, 60])
    totals = [check(*lot, current=list(lot[0]), limit=limit) for limit in (1, 2, 10, 60)]
    assert totals == sorted(totals, reverse=True), totals
    assert totals[-1] <= check(*lot, current=list(lot[0])), totals
