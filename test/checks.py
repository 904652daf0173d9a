"""Checks what the built program reports for a trial against the plain model."""
import re
from decimal import ROUND_HALF_UP, Decimal
from pathlib import Path

from model import can_run, old_order, replay
from program import parse_number, parse_report, run
from trials import order_text, write_files


def rounded(number, step):
    return number.quantize(Decimal(step), ROUND_HALF_UP)


def check_orders(report, trial, current):
    assert report.orders[0] == (current or old_order(trial)), report.orders[0]
    for order in report.orders:
        assert sorted(order) == sorted(trial.tests) and can_run(trial.tests, order), order


def check_moves(report, limit):
    """The moves have to be within the limit, and to make the new order from top to bottom."""
    assert limit is None or len(report.moves) <= limit, report.moves
    old, new = report.orders
    order = list(old)
    for name, after in report.moves:
        order.remove(name)
        order.insert(order.index(after) + 1 if after else 0, name)
    assert order == new, report.moves


def check_totals(report, trial):
    testing, ramping, rejects = map(list, zip(*(replay(trial, order) for order in report.orders)))
    assert report.rejects == rejects, report.rejects

    minutes = list(map(sum, zip(testing, ramping)))
    skip_rows = [("Drives with a skip", [sum(map(bool, trial.skips))] * 2)] if trial.skips else []
    assert list(report.totals.items()) == [
        ("Drives tested", [len(trial.drives)] * 2),
        *skip_rows,
        ("Drives passed", [trial.drives.count(set())] * 2),
        ("Minutes testing", testing),
        ("Minutes changing temperature", ramping),
        ("Total minutes", minutes),
        ("Slot hours", [rounded(total / 60, "0.01") for total in minutes]),
    ], report.totals


def check_verdict(report):
    """Every trial in these scripts has time to save."""
    old, new = report.totals["Total minutes"]
    assert new < old and report.verdict.startswith("Use the new order."), report.verdict

    saved = old - new
    amounts = [parse_number(number) for number in re.findall(r"\d+(?:[,.]\d+)*", report.verdict)]
    assert amounts == [rounded(saved / 60, "0.01"), saved, rounded(100 * saved / old, "0.1")], report.verdict


def run_trial(trial, current, limit):
    """With a `current` order, the recommended one is saved over it, in order.csv."""
    write_files(trial)
    options = [] if limit is None else ["--moves", str(limit)]
    if current:
        Path("order.csv").write_text(order_text(current))
        options += ["--current", "order.csv", "--save", "order.csv"]
    text, seconds = run(trial.slot, options)
    print(f"{len(trial.tests)} tests and {len(trial.drives)} drives, with a limit of {limit}, took {seconds:.1f} s")
    return parse_report(text)


def check(trial, current=None, limit=None):
    """Runs the trial, makes every check, and returns the new order's total."""
    report = run_trial(trial, current, limit)
    check_orders(report, trial, current)
    check_totals(report, trial)
    check_verdict(report)
    if current or limit is not None:
        check_moves(report, limit)
    else:
        assert not report.moves, report.moves
    if current:
        assert Path("order.csv").read_text() == order_text(report.orders[1])
    return report.totals["Total minutes"][1]
