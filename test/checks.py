"""Checks what the built program, $PROGRAM, reports for a trial against the plain model."""
import os
import re
import subprocess
import time
from decimal import ROUND_HALF_UP, Decimal
from pathlib import Path

from model import old_order, replay
from trials import write_files


def rounded(number, step):
    return number.quantize(Decimal(step), ROUND_HALF_UP)


def check_moves(lines, old, new, limit):
    """The moves have to be within the limit, and to make the new order from top to bottom."""
    assert limit is None or len(lines) <= limit, lines
    order = list(old)
    for line in lines:
        name, after = re.fullmatch(r'Move "(\w+)" to (?:the start|just after "(\w+)")\.', line).groups()
        order.remove(name)
        order.insert(order.index(after) + 1 if after else 0, name)
    assert order == new, lines


def order_text(order):
    return "".join(f"{row}\n" for row in ["test", *order])


def check(trial, current=None, limit=None):
    """Returns the new order's total."""
    tests, drives, skips, slot = trial.tests, trial.drives, trial.skips, trial.slot
    write_files(trial)
    arguments = f"tests.csv results.csv --room {slot.room} --heating {slot.heating} --cooling {slot.cooling}"
    if current:
        Path("order.csv").write_text(order_text(current))
        arguments += " --current order.csv --save order.csv"
    if limit is not None:
        arguments += f" --moves {limit}"
    started = time.monotonic()
    report = subprocess.check_output([os.environ["PROGRAM"], *arguments.split()], text=True)
    seconds = time.monotonic() - started
    print(f"{len(tests)} tests and {len(drives)} drives, with a limit of {limit}, took {seconds:.1f} s")

    *tables, totals, ending = report.replace(",", "").split("\n\n")
    tables = [[row.split() for row in table.splitlines()[2:]] for table in tables]
    orders = [[row[1] for row in table] for table in tables]
    assert orders[0] == (current or old_order(trial)), orders[0]
    verdict, *moves = ending.splitlines()
    if current or limit is not None:
        check_moves(moves, *orders, limit)
    else:
        assert not moves, moves
    if current:
        assert Path("order.csv").read_text() == order_text(orders[1])
    for order in orders:
        assert sorted(order) == sorted(tests), order
        for at, name in enumerate(order):
            assert set(tests[name].after) <= set(order[:at]), name

    def reported(label):
        return [Decimal(cell) for cell in re.search(f"^{label} (.*)", totals, re.MULTILINE)[1].split()]

    testing, ramping, rejects = map(list, zip(*(replay(trial, order) for order in orders)))
    old, new = map(sum, zip(testing, ramping))
    assert [[int(row[-1]) for row in table] for table in tables] == rejects, tables
    assert reported("Drives tested") == [len(drives)] * 2, totals
    if skips:
        assert reported("Drives with a skip") == [sum(map(bool, skips))] * 2, totals
        assert f" {sum(map(bool, skips)):,}\nDrives passed" in report, report
    else:
        assert "skip" not in totals, totals
    assert reported("Drives passed") == [drives.count(set())] * 2, totals
    assert reported("Minutes testing") == testing, totals
    assert reported("Minutes changing temperature") == ramping, totals
    assert reported("Total minutes") == [old, new], totals
    assert reported("Slot hours") == [rounded(total / 60, "0.01") for total in (old, new)], totals

    saved = old - new
    amounts = [Decimal(number) for number in re.findall(r"\d+(?:\.\d+)?", verdict)]
    assert new < old and verdict.startswith("Use the new order."), verdict
    assert amounts == [rounded(saved / 60, "0.01"), saved, rounded(100 * saved / old, "0.1")], verdict
    return new
