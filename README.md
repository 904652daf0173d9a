# sooner

Reorders a factory's hard drive tests so that bad drives leave their slots early.

An old C module sorts the tests by failures caught per minute, as though failures were independent. `sooner` calls it for the old order, and then finds a new one that allows for tests that catch the same drives, tests that must follow others, and time spent changing temperature. It replays the trial's drives through both, and reports the slot hours.

The factory's own module wasn't supplied, so legacy/rank.c stands in for it. To use the real one, change src/old_sort.c, which is its only caller. NOTES.md has the other assumptions.

## Running it

`stet build` needs a C compiler. It writes tmp/main, and the folder tmp/main.foreign, which has to stay beside it. With the made-up trial in example/:

    tmp/main example/tests.csv example/results.csv --heating 0.5 --cooling 1

```text
Old order: by failures per minute, with prerequisites brought forward
#  Test        Minutes  Celsius  Fails  Rejects
1  spin-up           2       25      0        0
2  servo            15       25      2        2
3  quick-scan       20       25      9        7
4  cold-seek        10        5      4        2
5  full-scan        90       25     10        1
6  hot-write        25       55      1        1
7  hot-read         20       55      2        1
8  vibration        30       25      3        1

New order: the quickest possible for these drives
#  Test        Minutes  Celsius  Fails  Rejects
1  spin-up           2       25      0        0
2  servo            15       25      2        2
3  quick-scan       20       25      9        7
4  vibration        30       25      3        3
5  hot-write        25       55      1        1
6  hot-read         20       55      2        1
7  full-scan        90       25     10        1
8  cold-seek        10        5      4        0

                              Old order  New order
Drives tested                        40         40
Drives passed                        25         25
Minutes testing                   6,380      6,200
Minutes changing temperature      2,190      2,010
Total minutes                     8,570      8,210
Slot hours                       142.83     136.83

Use the new order. It saves 6.00 slot hours (360 min, 4.2%) on these results.
```

*Fails* counts the drives that failed a test in the trial, and *Rejects* those that it's the first to catch in that order.

- **The tests file** is a CSV file with the columns `test`, `minutes`, `celsius` and `after`, which lists prerequisites with semicolons between them. Times have up to three decimal places, and temperatures are whole degrees.
- **The results file** has each drive's serial number in its first column, and then a column for each test, headed by its name. Every cell has to say `pass` or `fail`.
- **`--heating` and `--cooling`** are a slot's minutes per degree. A slot starts at `--room`, which is 25 by default. A drive stops after the first test that it fails, or after the last test, and holds its slot until that's back at room temperature.

With up to 20 tests, the search finds the quickest possible order. With more, it improves the old order, and may miss the best one. A million drives and 60 tests take about 4 seconds and 400 MB.

| Exit code | Meaning |
|-|-|
| 0 | There's a report, with either recommendation. |
| 1 | The C module reported an error, gave an invalid ranking or crashed. There's no report, and the last line on standard error says which. After a crash, Stet's runtime logs the signal and a stack trace above that line. |
| 2 | A file or an option is bad, or the folder main.foreign is missing. The message says which. Stet's runtime looks for that folder before the command starts, and chooses this code itself. |
| 3 | The report couldn't be written. |
| 101 | `sooner` itself has a bug. |
| 141 | The report's reader went away, as `head` does. |

## What's proved

These hold for the trial as it was read, whatever the C module and the searches propose:

- Exactly the same drives pass under both orders, and they're the ones that failed no test.
- Each order's total is the time that its drives would hold their slots, by the rule above.
- The recommendation says "Use the new order" exactly when the new total is less than the old one.

**Checked on every run:** in both orders, every test appears exactly once and after its prerequisites. The check is proved right, and orders that fail it are never compared. The C module runs in a sandbox, and its ranking has to name each test once.

**Only tested:** reading the files, the C module's ranking, bringing prerequisites forward, how the total splits into testing and changing temperature, and printing the report. So is how good the new order is. The exact search is compared with trying every order, and the search for longer orders with the exact one. test/large.py checks the built program's reports by a replay of its own.
