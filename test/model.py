"""A plain version of the program's rules, which shares no code with it."""
import bisect
import collections
import functools
from fractions import Fraction


def ramp(slot, start, end):
    return slot.heating * (end - start) if end > start else slot.cooling * (start - end)


def replay(trial, order):
    """Returns the minutes testing, the minutes changing temperature, and each test's rejects."""
    slot, drives = trial.slot, trial.drives
    testing, ramping, rejects, celsius = 0, 0, [], slot.room
    for name in order:
        test = trial.tests[name]
        testing += len(drives) * test.minutes
        ramping += len(drives) * ramp(slot, celsius, test.celsius)
        celsius = test.celsius
        staying = [failed for failed in drives if name not in failed]
        rejects.append(len(drives) - len(staying))
        ramping += rejects[-1] * ramp(slot, celsius, slot.room)
        drives = staying
    return testing, ramping + len(drives) * ramp(slot, celsius, slot.room), rejects


def minutes_of(trial, order):
    return sum(replay(trial, order)[:2])


def can_run(tests, order):
    return all(set(tests[name].after) <= set(order[:at]) for at, name in enumerate(order))


def count_moves(old, new):
    """Every test outside the orders' longest common subsequence has to move."""
    position, lowest_ends = {name: at for at, name in enumerate(old)}, []
    for name in new:
        size = bisect.bisect(lowest_ends, position[name])
        lowest_ends[size : size + 1] = [position[name]]
    return len(old) - len(lowest_ends)


def old_order(trial):
    """Ranks by failures per minute, with ties as in the tests file, and brings prerequisites forward."""
    failures = collections.Counter(name for failed in trial.drives for name in failed)
    ranking = sorted(trial.listed_names(), key=lambda name: -failures[name] / Fraction(trial.tests[name].minutes))
    order = []

    def place(name):
        if name not in order:
            for needed in sorted(trial.tests[name].after, key=ranking.index):
                place(needed)
            order.append(name)

    for name in ranking:
        place(name)
    return order


def least_minutes(trial):
    """Tries every order that can run. That's only quick if prerequisites rule most of them out."""
    slot = trial.slot

    @functools.cache
    def count_passing(done):
        return sum(failed.isdisjoint(done) for failed in trial.drives)

    @functools.cache
    def minutes_left(done, celsius):
        if len(done) == len(trial.tests):
            return count_passing(done) * ramp(slot, celsius, slot.room)
        return min(
            count_passing(done) * (ramp(slot, celsius, test.celsius) + test.minutes)
            + (count_passing(done) - count_passing(done | {name})) * ramp(slot, test.celsius, slot.room)
            + minutes_left(done | {name}, test.celsius)
            for name, test in trial.tests.items()
            if name not in done and done.issuperset(test.after)
        )

    return minutes_left(frozenset(), slot.room)
