# Notes

## Open questions
- **Should a test's name be allowed to be a number?** If `after` is to the left of `minutes` or `celsius`, such a name can spill into that column and be read as its number. Under `test,after,minutes,celsius,notes`, the row `3,1,2,5,25` is read as a test of 2 minutes at 5 degrees that needs just test `1`. The rule for extra columns can't see that, so it's the one known gap in rule 13. Refusing every such number would refuse good files, so these are still accepted.

## Rules that must always hold
1. Every test appears exactly once in each order.
2. No test runs before its prerequisites.
3. Exactly the same drives pass under both orders. A drive that failed any test never passes, and no good drive is rejected.
4. The new order is recommended only if it takes fewer total minutes on the supplied results than the old order shown.
5. The slot time that's reported is what the drives would use: each one's tests up to its first failure, and every change of temperature.
6. Results that are incomplete or unclear are refused, and never guessed at. So a `skip` is accepted only if the drive failed a test that the skipped one needs, directly or through others. Failing an unrelated test isn't enough. A `--current` order is never repaired.
7. The new order is never more moves from the old one than `--moves` allows, and making the printed moves from top to bottom turns the old order into exactly the new one.
8. Raising `--moves` never gives a slower order. If the order found with no limit fits within it, the new order is no slower than that. The same goes for the old order with any one test put first, along with all that it needs.
9. A saved order is the recommended one, and `--current` reads it back unchanged, whatever the tests' names.
10. The `--save` file is never half written, and is never the tests or results file. A run that fails before or during the save leaves it as it was. The one exception is a disk that fails for good just after the file was replaced, so that the old one can't be put back. Then the file is whole but may hold the new order, and the run exits 3 and says that the order "may or may not be saved".
11. A skip is never counted as a failure: not in Fails, in Rejects or in the old sort. Its drive stays in the trial.
12. With neither `--current` nor `--moves`, files that are still accepted give exactly the report that they did before.
13. No report comes from files where a prerequisite spilled into a later column, or stray quotes swallowed a drive.
14. With `--current` and no `--moves`, no move is spare. Putting any one test elsewhere in the new order never gives an order that follows the prerequisites, takes no more minutes, and is fewer moves from the old one.

## Other rules
- The stand-in, legacy/rank.c, is the old C module. It has no time limit, so if it hangs, the command does too.
- When the old sort puts a test before its prerequisite, the prerequisite is brought forward, to just before the first test that needs it. The report says when that happened.
- A slot is held until it's back at room temperature, even after its drive has failed.
- A test's result doesn't depend on what ran before it.
- Any saving is recommended, however small it or the trial is.
- The report doesn't list prerequisites.
- The old sort leaves tests that tie in the order of the tests file.
- The same files and options always give the same report.
- When a test brings several prerequisites forward, the best ranked goes first.
- Totals are compared exactly. Hours and percentages are rounded half up, and only for display.
- A test has to take some time, and its name can't be blank or have a semicolon or a control character.
- These are refused: a repeated test, serial number or heading (even of the serial numbers or an extra column), a serial number or a heading of the results that spans lines, an unknown or circular prerequisite, a test with no column of results, a column of results with no test, and a file with no rows.
- An extra column to the right of `after` has to have a heading or be empty, whatever it holds.
- Spaces and tabs around a cell are ignored, but they have to be inside its quotes if it has any. Except around a number, other spaces and invisible marks are ignored too, such as a no-break space.
- A line break at the very start or end of a quoted serial number or heading counts as a space, unless the cell has a comma. Then the cell spans lines.
- Names and serial numbers are case-sensitive, but `pass`, `fail` and `skip` aren't.
- A drive may still have a `pass` or a `fail` for a test whose prerequisite it failed or skipped.
- A trial is refused as too large to add up if an order could take around 10^15 minutes.
- Whatever the C module prints goes to standard error.
- The `--current` file has the sole heading `test`, so even an empty second column is refused. With it, the old module isn't called.
- `--moves` is written in digits alone, and may be of any size.
- With `--moves` at most 1, or at most 3 with up to 20 tests, the new order is the quickest within the limit, and has the fewest moves among equals. Otherwise its title says "found", even if it happens to be the quickest possible.
- With `--current` or `--moves`, the new order is the old one unless a quicker one was found, and the fewest moves are printed, in the new order's sequence. Only the finished order has to follow the prerequisites.
- Where there's a choice of which tests to move, the old order's first test stays in place if it can, then its second, and so on.
- If two runs save to one file at once, the last to finish wins.
- The order is saved before the report is printed, so it stays saved if the report is then lost.
