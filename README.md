# sooner

Reorders a factory's hard drive tests so that bad drives leave their slots early.

An old C module sorts the tests by failures caught per minute, as though failures were independent. `sooner` calls it for the old order, and then finds a new one that allows for tests that catch the same drives, tests that must follow others, and time spent changing temperature. It replays the trial's drives through both, and reports the slot hours.

The old module is legacy/rank.c, a stand-in for the factory's own. To use another, change src/old_sort.c, which is its only caller and reports any error from it as "out of memory", the stand-in's only one. test/faulty_rank.c has to keep the same interface. NOTES.md has the other rules.

## Running it

`stet build` needs a C compiler. It writes tmp/main, and the folder tmp/main.foreign, which has to stay beside it. With the made-up trial in example/:

    tmp/main example/tests.csv example/results.csv --heating 0.5 --cooling 1

```text
Old order: by failures per minute, with prerequisites brought forward
#  Test        Minutes  Celsius  Fails  Rejects
1  spin-up           2       25      0        0
2  servo            15       25      2        2
3  quick-scan       20       25      9        7
4  cold-seek        10        5      4        2
5  full-scan        90       25     10        1
6  hot-write        25       55      1        1
7  hot-read         20       55      2        1
8  vibration        30       25      3        1

New order: the quickest possible for these drives
#  Test        Minutes  Celsius  Fails  Rejects
1  spin-up           2       25      0        0
2  servo            15       25      2        2
3  quick-scan       20       25      9        7
4  vibration        30       25      3        3
5  hot-write        25       55      1        1
6  hot-read         20       55      2        1
7  full-scan        90       25     10        1
8  cold-seek        10        5      4        0

                              Old order  New order
Drives tested                        40         40
Drives passed                        25         25
Minutes testing                   6,380      6,200
Minutes changing temperature      2,190      2,010
Total minutes                     8,570      8,210
Slot hours                       142.83     136.83

Use the new order. It saves 6.00 slot hours (360 min, 4.2%) on these results.
```

*Fails* counts the drives that failed a test in the trial, and *Rejects* those that it's the first to catch in that order.

- **The tests file** is a CSV file with the columns `test`, `minutes`, `celsius` and `after`, which lists prerequisites with semicolons between them. Times have up to three decimal places, and temperatures are whole degrees.
- **Extra columns** in the tests file are ignored, unless they may hold a prerequisite that spilled over, as after a comma in place of a semicolon. A cell in an extra column to the right of `after` is refused if, read as `after` is, any of its parts is exactly another test's name. The message gives the line and that name. Other notes, the row's own name, and extra columns to the left of `after` are ignored, so put a column that names other tests there.
- **The results file** has each drive's serial number in its first column, and then a column for each test, headed by its name. Every cell has to say `pass`, `fail` or `skip`, in any mix of capitals. Any other word, or an empty cell, is refused with its line and test.
- **`skip`** is for a test that the drive couldn't take, because it failed one that the test needs, directly or through others. It isn't a failure, and the drive stays in the trial. If there are any skips, the totals gain the row `Drives with a skip`. A skip with no failed prerequisite is refused with its line and test, since some order would run that test on the drive, and its result would be a guess.
- **`--heating` and `--cooling`** are a slot's minutes per degree. A slot starts at `--room`, which is 25 by default. A drive stops after the first test that it fails, or after the last test, and holds its slot until that's back at room temperature.

A file that's cut short can't always be told from a whole one. A tests file that's cut in its last `after` cell may lose a prerequisite, and results that are cut at the end of a row are read as a smaller trial.

With up to 20 tests, the search finds the quickest possible order. With more, it improves the old order, and may miss the best one. A million drives and 60 tests take about 5 seconds and 400 MB, and a thousand tests with 2,000 drives take about a minute. The times here were measured on one machine, and can double on a busy one.

### Starting from the order that the floor runs

These options work alone or together:

    tmp/main tests.csv results.csv --heating 0.5 --cooling 1 --current order.csv --moves 2 --save order.csv

- **`--current FILE`** gives the old order, and the C module isn't called. It's a CSV file with the sole heading `test`, and one test to a row. An unknown, repeated or missing test, or one before its prerequisite, is refused by name.
- **`--moves N`** keeps the new order within N moves of the old one. A move takes one test out and puts it back elsewhere. If N is at most 1, or at most 3 with up to 20 tests, the new order is the quickest possible within the limit. Otherwise it's the quickest found, and raising N never makes it slower. Take any one test, and put it at the start along with all that it needs, directly or through others, in their old sequence. If that order fits the limit, the new order is no slower. Any N takes under about 6 seconds with 60 tests and 20,000 drives. With a thousand tests, one above 1 takes about twice as long as no limit, or around two minutes.
- **`--save FILE`** writes the recommended order, in the form that `--current` reads, before the report is printed. It can replace the `--current` file, but not the tests or the results. It's written whole or not at all, so its folder has to be writable.

With `--current` or `--moves`, the new order is the old one unless a quicker one is found. After the recommendation come the fewest moves that give that order, to be made from top to bottom:

```text
Move "seek" to the start.
Move "hot-read" to just after "hot-write".
```

With `--current` and no `--moves`, no move is spare: putting any one test elsewhere in the new order never gives an order that follows the prerequisites, takes no more minutes, and is fewer moves from the old one. These needn't be the fewest moves of all equally quick orders.

### Limits

- The order stays saved if the report can't be written. If it replaced the `--current` file, a second run won't list those moves.
- `--save out.txt > out.txt` loses the report.
- An edit to the `--save` file during a run is overwritten.
- With many tests, a higher limit may return the same few moves. On a trial of a thousand tests, `--moves 300` saves 13.3% where no limit saves 28.3%. Saving that order and running again with it as `--current` goes on from it.
- If tests are named by numbers and `after` is left of `minutes` or `celsius`, a spilled name can be read as that number. Putting `after` to the right of both avoids that.

### Exit codes

| Exit code | Meaning |
|-|-|
| 0 | There's a report, with either recommendation. |
| 1 | The C module reported an error, gave an invalid ranking or crashed. There's no report, and the last line on standard error says which. After a crash, Stet's runtime logs the signal and a stack trace above that line. |
| 2 | A file or an option is bad, or the folder main.foreign is missing. The message says which. Stet's runtime looks for that folder before the command starts, and chooses this code itself. |
| 3 | The order couldn't be saved, and there's no report. Or the report couldn't be written. The message says which. |
| 101 | `sooner` itself has a bug. |
| 141 | The report's reader went away, as `head` does. |

## What's proved

The proofs cover working out the two orders, their totals and the moves, however the C module ranks the tests. What comes before and after that is only tested: reading the files and options, passing them on correctly, printing the report and writing the `--save` file. So "prerequisites" below means those that were read from the `after` column.

- In both orders, every test appears exactly once and after its prerequisites.
- Prerequisites that form a cycle are always refused, and no others are refused as a cycle.
- Exactly the same drives pass under both orders, and they're the ones that failed no test.
- A drive with a skip never passes. In any order that follows the prerequisites, it fails before it gets to a test that it skipped.
- Each order's total minutes are the time that the drives would hold their slots: each drive's tests up to its first failure, and every change of temperature, including the return to room temperature.
- With up to 20 tests and no `--moves`, no order that follows the prerequisites is quicker than the new one.
- The recommendation says "Use the new order" exactly when the new total is less than the old one.
- With `--current`, the old order is the one that was read, and the C module isn't called.
- With `--current` or `--moves`, making the listed moves from top to bottom turns the old order into exactly the new one. Moves are listed if the new order is recommended, and not otherwise.
- With `--save`, it's the recommended order that's sent to be saved, and there's no report unless saving succeeded.

The proofs don't promise that a run gives a report, or how soon. That good files are accepted, and that the searches finish without crashing, is only tested. An overflow or a bad index would stop the command with exit code 101, and not give a wrong total.

**Checked on every run:**

- The C module's ranking has to name each test once. The module runs in a sandbox, and nothing is proved about it.
- The new order's moves are counted, and it's proved that an order with more than `--moves` allows is never chosen.
- Taking out spare moves doesn't add any minutes, as the order is replayed before and after. With `--current`, the proof that the new order is the quickest relies on this check.

**Only tested:**

| What | How |
|-|-|
| That the files are read as they're written | Drawn trials are written out in many styles and read back. Every damage to one byte of a few small files is compared with a plain reader. Wrong separators between prerequisites, invisible characters around a word and pairs of stray quotes have to be refused or change nothing. Every line of accepted results has to be a drive, whichever first cells have quotes. Drawn notes, in columns on either side of `after`, have to be refused just when the rule for extra columns says. |
| That a skip isn't counted as a failure, and which skips are accepted | Drawn trials with skips are read back, and their reports have to differ from those with passes by just the one row. Every mix of results on four tests is compared with every order that can run. |
| The C module's ranking, and just where a prerequisite is brought forward to | They're compared with plain versions of the rules, on drawn trials. The second is also tried on every way that four tests can need each other. |
| What happens when the C module fails | test/faulty_module.sh builds the command around one that reports an error, crashes, exits or ranks wrongly. |
| How good the new order is with over 20 tests, and that it's no slower than the old one | That search's swaps are compared with replays, and its orders with the exact search's on 12 tests. |
| That the moves are the fewest, and which tests stay | They're compared with a plain count on drawn orders, and with every choice for every order of six tests. |
| That an order called the quickest possible within a move limit is that, in the fewest moves | It's compared with every order of up to six tests, and with every single move of 21. |
| How good the order is at other limits, that a higher limit is never slower, and that it matches the unlimited order once that fits | It's compared with an exact search at every limit on 10 tests, and has to move blocks of hot tests that only pay together. Every limit is tried in turn on up to 21 tests, and a few on 60. |
| That the order is no slower than any test put first with all that it needs | Every such order is replayed, at every limit on up to 21 tests. test/moves.py draws trials of 50 to 130 tests, whose best tests have scattered prerequisites. |
| That no move is spare | Every way to put one test elsewhere is counted and replayed, on drawn trials of up to 24 tests, and on three of up to 90 in test/moves.py. |
| That `--current` reads a saved order back | Drawn names and combinations of awkward characters are written and read. |
| That the `--save` file is whole, is unchanged by a failed run, and is never an input | A kill, a power cut and a failing disk are simulated at each step, and so is a second run. test/run.sh tries other paths and both kinds of link. NOTES.md has the one exception, for a disk that fails for good. |
| The limit of about 10^15 minutes | The searches run 0.1% under it, and have to find the orders that they do for short times. Trials just over it have to be refused. |
| How long a move limit takes | slow/move_limit_speed.py allows three times as long as no limit, on trials of 125 to 1,000 tests. It takes about ten minutes, so it's run by hand. |
| The printed report, including its titles and how the total splits into testing and changing temperature | test/large.py checks the built program's orders, totals and moves by a replay of its own, and a small report is compared in full. |
