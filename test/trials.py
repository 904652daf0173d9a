"""Makes trials for the scripts, and writes them as the files that the program reads."""
import random
from dataclasses import dataclass
from decimal import Decimal


@dataclass(frozen=True)
class Slot:
    room: int
    heating: Decimal
    cooling: Decimal


USUAL_SLOT = Slot(room=25, heating=Decimal("0.5"), cooling=Decimal(1))


@dataclass
class Test:
    minutes: Decimal
    celsius: int
    after: list


@dataclass
class Trial:
    tests: dict  # By name, with each test after its prerequisites.
    drives: list  # The set of tests that each drive failed.
    slot: Slot = USUAL_SLOT
    skips: list = None  # The set of tests that each drive skipped, if any did.

    # By default the tests file lists prerequisites last, and in another order than the results do.
    is_listed_backward: bool = True

    def listed_names(self):
        return list(reversed(self.tests) if self.is_listed_backward else self.tests)


def make_test(minutes, celsius=25, after=()):
    return Test(Decimal(minutes), celsius, list(after))


def make_trial(test_count, drive_count, temperatures, slot=USUAL_SLOT):
    rng = random.Random(test_count)
    names = [f"t{n}" for n in range(test_count)]
    tests = {
        name: Test(
            minutes=Decimal(rng.randint(1, 1200)) / 8,
            celsius=temperatures[n % len(temperatures)],
            after=[other for other in names[:n] if rng.randrange(test_count) == 0],
        )
        for n, name in enumerate(names)
    }

    # A tenth of the drives have a defect, which usually shows in each of a few tests.
    defects = [rng.sample(names, rng.randint(1, 5)) for _ in range(2 * test_count)]
    drives = [
        {name for name in rng.choice(defects) if rng.random() < 0.8} if rng.random() < 0.1 else set()
        for _ in range(drive_count)
    ]
    return Trial(tests, drives, slot)


def write_files(trial):
    """Writes tests.csv and results.csv."""
    with open("tests.csv", "w") as file:
        print("test,minutes,celsius,after", file=file)
        for name in trial.listed_names():
            test = trial.tests[name]
            print(name, test.minutes, test.celsius, ";".join(test.after), sep=",", file=file)

    skips = trial.skips or [set()] * len(trial.drives)
    with open("results.csv", "w") as file:
        print("drive", *trial.tests, sep=",", file=file)
        for serial, (failed, skipped) in enumerate(zip(trial.drives, skips)):
            cells = ("fail" if name in failed else "skip" if name in skipped else "pass" for name in trial.tests)
            print(serial, ",".join(cells), sep=",", file=file)


def order_text(order):
    return "".join(f"{row}\n" for row in ["test", *order])
