# sooner

`sooner` reorders a factory's hard drive tests so that bad drives leave their slots early. Every minute that a doomed drive spends under test wastes a slot.

An old C module sorts the tests by failures caught per minute, as though failures were independent. `sooner` calls it for the old order, and then finds a new one that allows for tests that catch the same drives, tests that must follow others, and time spent changing temperature. It replays the drives of a trial through both orders, reports the slot hours, and says which order to use.

## Running it

Build it with `stet build`, which needs a C compiler. That writes the program tmp/main, and the folder tmp/main.foreign, which has to stay beside it.

Give it a file of tests, a file of results, and the minutes that a slot takes to heat and to cool by one degree. This runs the made-up trial in example/:

```sh
tmp/main example/tests.csv example/results.csv --heating 0.5 --cooling 1
```

```text
Old order: by failures per minute, with prerequisites brought forward
#  Test        Minutes  Celsius  Fails  Rejects
1  spin-up           2       25      0        0
2  servo            15       25      2        2
3  quick-scan       20       25      9        7
4  cold-seek        10        5      4        2
5  full-scan        90       25     10        1
6  hot-write        25       55      1        1
7  hot-read         20       55      2        1
8  vibration        30       25      3        1

New order: the quickest possible for these drives
#  Test        Minutes  Celsius  Fails  Rejects
1  spin-up           2       25      0        0
2  servo            15       25      2        2
3  quick-scan       20       25      9        7
4  vibration        30       25      3        3
5  hot-write        25       55      1        1
6  hot-read         20       55      2        1
7  full-scan        90       25     10        1
8  cold-seek        10        5      4        0

                              Old order  New order
Drives tested                        40         40
Drives passed                        25         25
Minutes testing                   6,380      6,200
Minutes changing temperature      2,190      2,010
Total minutes                     8,570      8,210
Slot hours                       142.83     136.83

Use the new order. It saves 6.00 slot hours (360 min, 4.2%) on these results.
```

*Fails* counts the drives that failed a test in the trial, and *Rejects* counts those that it's the first to catch in that order.

A slot starts at room temperature, which is 25 degrees unless you give `--room`. A drive stops after the first test that it fails, or after the last test, and holds its slot until that's back at room temperature.

With up to 20 tests, the new order is the quickest possible. With more, the search improves the old order, and may miss the best one.

### The tests file

This is a CSV file with the columns `test`, `minutes`, `celsius` and `after`. The column `after` lists a test's prerequisites, with semicolons between them. Times have up to three decimal places, and temperatures are whole degrees.

Extra columns are ignored, unless they may hold a prerequisite that spilled over, as one does after a comma in place of a semicolon. So a cell in an extra column to the right of `after` is read as `after` is, and is refused if any of its parts is exactly another test's name. The message gives the line and that name. Other notes are ignored, and so is the row's own name. If you need a column that names other tests, put it to the left of `after`.

### The results file

This is a CSV file with a row for each drive. The first column has the drive's serial number, and then there's a column for each test, headed by its name. Every result has to be `pass`, `fail` or `skip`, in any mix of capitals. Any other word, or an empty cell, is refused with its line and test.

Write `skip` for a test that the drive couldn't take, because it failed one that the test needs, directly or through others. A skip isn't a failure, and the drive stays in the trial. If there are any skips, the totals gain the row `Drives with a skip`. A skip with no failed prerequisite is refused with its line and test, since some order would run that test on the drive, and its result would be a guess.

## Changing the order that the floor runs

Three more options work alone or together. This starts from the order in example/order.csv, allows two moves, and saves the result in tmp/order.csv:

```sh
tmp/main example/tests.csv example/results.csv --heating 0.5 --cooling 1 --current example/order.csv --moves 2 --save tmp/order.csv
```

```text
Old order: the one that the floor runs now
#  Test        Minutes  Celsius  Fails  Rejects
1  spin-up           2       25      0        0
2  servo            15       25      2        2
3  hot-write        25       55      1        1
4  full-scan        90       25     10        8
5  hot-read         20       55      2        1
6  cold-seek        10        5      4        2
7  quick-scan       20       25      9        0
8  vibration        30       25      3        1

New order: the quickest possible within the move limit of 2
#  Test        Minutes  Celsius  Fails  Rejects
1  spin-up           2       25      0        0
2  servo            15       25      2        2
3  quick-scan       20       25      9        7
4  hot-write        25       55      1        1
5  hot-read         20       55      2        1
6  cold-seek        10        5      4        2
7  vibration        30       25      3        1
8  full-scan        90       25     10        1

                              Old order  New order
Drives tested                        40         40
Drives passed                        25         25
Minutes testing                   7,120      6,255
Minutes changing temperature      3,855      2,265
Total minutes                    10,975      8,520
Slot hours                       182.92     142.00

Use the new order. It saves 40.92 slot hours (2,455 min, 22.4%) on these results.
Move "quick-scan" to just after "servo".
Move "full-scan" to just after "vibration".
```

A move takes one test out and puts it back elsewhere. With `--current` or `--moves`, the new order is the old one unless a quicker one is found. The report then ends with the fewest moves that give the new order. Make them from top to bottom.

### `--current FILE`

This gives the old order, and the C module isn't called. The file is a CSV file with the sole heading `test`, and one test to a row. A test that's unknown, repeated, missing or before its prerequisite is refused by name.

With `--current` and no `--moves`, no move is spare. That is, putting any one test elsewhere in the new order never gives an order that follows the prerequisites, takes no more minutes, and is fewer moves from the old one. Another order may still be as quick in fewer moves.

### `--moves N`

This keeps the new order within N moves of the old one.

The new order is the quickest possible within that limit if N is at most 1, or if N is at most 3 and there are up to 20 tests. Otherwise it's the quickest that was found, and these still hold:

- Raising N never makes the new order slower.
- If the order that's found with no limit fits within N moves, the new order is no slower than that.
- You could put any one test at the start along with all that it needs, directly or through others, in their old sequence. If that order fits within N moves, the new order is no slower than that.

### `--save FILE`

This writes the recommended order, in the form that `--current` reads, before the report is printed. It can replace the `--current` file, but not the tests or the results. The file is written whole or not at all, so its folder has to be writable.

## Limits

- The order stays saved if the report can't be written. If it replaced the `--current` file, a second run won't list those moves.
- `--save out.txt > out.txt` loses the report.
- An edit to the `--save` file during a run is overwritten.
- With many tests, a higher limit may return the same few moves. On a trial of a thousand tests, `--moves 300` saves 13.3% where no limit saves 28.3%. Saving that order and running again with it as `--current` goes on from it.
- If tests are named by numbers and `after` is left of `minutes` or `celsius`, a spilled name can be read as that number. Putting `after` to the right of both avoids that.
- A file that's cut short can't always be told from a whole one. A tests file that's cut in its last `after` cell may lose a prerequisite, and results that are cut at the end of a row are read as a smaller trial.

## How long it takes

A million drives and 60 tests take about 5 seconds and 400 MB. A thousand tests with 2,000 drives take about a minute, or about two with a move limit above 1. With 60 tests and 20,000 drives, any move limit takes under about 6 seconds. These times were measured on one machine, and can double on a busy one.

## Exit codes

| Exit code | Meaning |
|-|-|
| 0 | There's a report, with either recommendation. |
| 1 | The C module reported an error, gave an invalid ranking or crashed. There's no report, and the last line on standard error says which. After a crash, Stet's runtime logs the signal and a stack trace above that line. |
| 2 | A file or an option is bad, or the folder main.foreign is missing. The message says which. Stet's runtime looks for that folder before the command starts, and chooses this code itself. |
| 3 | The order couldn't be saved, and there's no report. Or the report couldn't be written. The message says which. |
| 101 | `sooner` itself has a bug. |
| 141 | The report's reader went away, as `head` does. |

## What's proved

The proofs cover working out the two orders, their totals and the moves, however the C module ranks the tests. What comes before and after that is only tested: reading the files and options, passing them on correctly, printing the report and writing the `--save` file. So "prerequisites" below means those that were read from the `after` column.

- In both orders, every test appears exactly once and after its prerequisites.
- Prerequisites that form a cycle are always refused, and no others are refused as a cycle.
- Exactly the same drives pass under both orders, and they're the ones that failed no test.
- A drive with a skip never passes. In any order that follows the prerequisites, it fails before it gets to a test that it skipped.
- Each order's total minutes are the time that the drives would hold their slots: each drive's tests up to its first failure, and every change of temperature, including the return to room temperature.
- With up to 20 tests and no `--moves`, no order that follows the prerequisites is quicker than the new one.
- The recommendation says "Use the new order" exactly when the new total is less than the old one.
- With `--current`, the old order is the one that was read, and the C module isn't called.
- With `--current` or `--moves`, making the listed moves from top to bottom turns the old order into exactly the new one. Moves are listed if the new order is recommended, and not otherwise.
- With `--save`, it's the recommended order that's sent to be saved, and there's no report unless saving succeeded.

The proofs don't promise that a run gives a report, or how soon. That good files are accepted, and that the searches finish without crashing, is only tested. An overflow or a bad index would stop the command with exit code 101, and not give a wrong total.

## What's checked on every run

- The C module's ranking has to name each test once. The module runs in a sandbox, and nothing is proved about it.
- The new order's moves are counted, and it's proved that an order with more than `--moves` allows is never chosen.
- Taking out spare moves doesn't add any minutes, as the order is replayed before and after. With `--current`, the proof that the new order is the quickest relies on this check.

## What's only tested

- **The files are read as they're written.** Drawn trials are written out in many styles and read back. Every damage to one byte of a few small files is compared with a plain reader.
- **A spill or a stray quote loses nothing unnoticed,** apart from the limit above on names that are numbers. Wrong separators between prerequisites, invisible characters around a word and pairs of stray quotes have to be refused or change nothing. Every line of accepted results has to be a drive, whichever first cells have quotes. Drawn notes on either side of `after` have to be refused just when the rule for extra columns says.
- **A skip isn't counted as a failure, and is accepted just when it has a cause.** A drawn trial's report has to differ by only the one row when passes become skips. Every mix of results on four tests is compared with every order that can run.
- **The old order follows the old sort's rules.** The C module's ranking, and the place that a prerequisite is brought forward to, are compared with plain versions on drawn trials. The second is also tried on every way that four tests can need each other.
- **There's no report if the C module fails.** test/faulty_module.sh builds the command around one that reports an error, crashes, exits or ranks wrongly.
- **With over 20 tests, the new order is a good one, and is no slower than the old.** That search's swaps are compared with replays, and its orders with the exact search's on 12 tests.
- **The moves are the fewest, and the right tests stay in place.** They're compared with a plain count on drawn orders, and with every choice for every order of six tests.
- **An order that's called the quickest possible within a move limit is that, in the fewest moves.** It's compared with every order of up to six tests, and with every single move of 21.
- **At other limits the order is a good one.** It's compared with an exact search at every limit on 10 tests, and has to move blocks of hot tests that only pay together.
- **A higher limit is never slower, and is as quick as no limit once that order fits.** Every limit is tried in turn on up to 21 tests, and a few are tried on 60.
- **The order is no slower than one that fits with any test put first, along with all that it needs.** Every such order is replayed, at every limit on up to 21 tests. test/moves.py draws trials of 50 to 130 tests, whose best tests have scattered prerequisites.
- **No move is spare.** Every way to put one test elsewhere is counted and replayed, on drawn trials of up to 24 tests, and on three of up to 90 in test/moves.py.
- **`--current` reads a saved order back.** Drawn names and combinations of awkward characters are written and read.
- **The `--save` file is whole, is unchanged by a run that fails before or during the save, and is never the tests or the results.** A kill, a power cut and a failing disk are simulated at each step, and so is a second run. test/run.sh tries other paths and both kinds of link. NOTES.md has the one exception, for a disk that fails for good.
- **Totals of up to about 10^15 minutes work.** The searches run 0.1% under that limit, and have to find the orders that they do for short times. Trials just over it have to be refused.
- **A move limit takes at most three times as long as no limit.** slow/move_limit_speed.py checks that on trials of 125 to 1,000 tests. It takes about ten minutes, so it's run by hand.
- **The report is printed correctly,** including its titles and how the total splits into testing and changing temperature. test/large.py checks the built program's orders, totals and moves by a replay of its own, and small reports are compared in full.
- **The examples on this page print what's shown.** test/readme.py runs them, and checks that they leave example/ unchanged.

To run the proofs and the tests, use `stet prove --thorough` and `stet test --thorough --scripts`.

## Using the factory's own C module

The old module here is legacy/rank.c, a stand-in for the factory's own. To use another, change src/old_sort.c, which is its only caller. That file reports any error from the module as "out of memory", since the stand-in has no other. test/faulty_rank.c has to keep the same interface.

NOTES.md has the rules that must always hold, and the smaller ones that this page leaves out.
