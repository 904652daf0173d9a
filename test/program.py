"""Runs the built program, $PROGRAM, on the files in the working folder, and reads what it writes."""
import os
import re
import subprocess
import time
from dataclasses import dataclass
from decimal import Decimal


def run(slot, options=(), timeout=None):
    """Returns the report's text, and the seconds that it took."""
    arguments = f"tests.csv results.csv --room {slot.room} --heating {slot.heating} --cooling {slot.cooling}"
    started = time.monotonic()
    text = subprocess.check_output([os.environ["PROGRAM"], *arguments.split(), *options], text=True, timeout=timeout)
    return text, time.monotonic() - started


@dataclass
class Report:
    """The orders, the rejects and each of the totals have the old order's and then the new one's."""

    orders: list
    rejects: list
    totals: dict  # By label, from top to bottom.
    verdict: str
    moves: list  # Each is a test and the one that it goes just after, which is None for the start.


def parse_number(text):
    number = Decimal(text.replace(",", ""))
    assert text == f"{number:,}", text
    return number


def parse_move(line):
    return re.fullmatch(r'Move "(\w+)" to (?:the start|just after "(\w+)")\.', line).groups()


def parse_report(text):
    *tables, totals, ending = text.split("\n\n")
    tables = [[row.split() for row in table.splitlines()[2:]] for table in tables]
    total_rows = [row.rsplit(maxsplit=2) for row in totals.splitlines()[1:]]
    verdict, *moves = ending.splitlines()
    return Report(
        orders=[[row[1] for row in table] for table in tables],
        rejects=[[parse_number(row[-1]) for row in table] for table in tables],
        totals={label: [parse_number(old), parse_number(new)] for label, old, new in total_rows},
        verdict=verdict,
        moves=[parse_move(line) for line in moves],
    )
