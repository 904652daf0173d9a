# Notes

## Rules that must always hold
1. In each order, every test appears exactly once and after its prerequisites.
2. Exactly the same drives pass under both orders. A drive that failed any test never passes, and no good drive is rejected.
3. The new order is recommended only if it takes fewer total minutes on the supplied results than the old order shown.
4. The slot time that's reported is what the drives would use: each one's tests up to its first failure, and every change of temperature.
5. Results that are incomplete or unclear are refused, and never guessed at, as when stray quotes have swallowed a drive. A `--current` order is never repaired.
6. A `skip` is accepted only if the drive failed a test that the skipped one needs, directly or through others. Its drive stays in the trial, and it's never counted as a failure: not in Fails, in Rejects or in the old sort.
7. The new order is never more moves from the old one than `--moves` allows, and making the printed moves from top to bottom turns the old order into exactly the new one.
8. Raising `--moves` never gives a slower order. If the order found with no limit fits within it, the new order is no slower than that. The same goes for the old order with any one test put first, along with all that it needs.
9. With `--current` and no `--moves`, no move is spare. Putting any one test elsewhere in the new order never gives an order that follows the prerequisites, takes no more minutes, and is fewer moves from the old one.
10. A saved order is the recommended one, and `--current` reads it back unchanged, whatever the tests' names.
11. The `--save` file is never half written, and is never the tests or results file. A run that fails before or during the save leaves it as it was. The one exception is a disk that fails for good just after the file was replaced, so that the old one can't be put back. Then the file is whole but may hold the new order, and the run exits 3 and says that the order "may or may not be saved".
12. No report comes from a tests file where a prerequisite spilled into a later column, unless its name is a number and that column is `minutes` or `celsius`.

## Other rules

### The files
- A test has to take some time, and its name can't be blank or have a semicolon or a control character. It may be a number.
- These are refused: a repeated test, serial number or heading (even of the serial numbers or an extra column), an unknown prerequisite, a test with no column of results, a column of results with no test, and a file with no rows.
- A serial number or a heading of the results can't span lines. A line break at the very start or end of a quoted one counts as a space, unless the cell has a comma.
- An extra column to the right of `after` has to have a heading or be empty, whatever it holds. The `--current` file can't have even an empty second column.
- Spaces and tabs around a cell are ignored, but they have to be inside its quotes if it has any. Except around a number, other spaces and invisible marks are ignored too, such as a no-break space.
- Names and serial numbers are case-sensitive.
- A drive may still have a `pass` or a `fail` for a test whose prerequisite it failed or skipped.
- A trial is refused as too large to add up if an order could take around 10^15 minutes.

### The old order
- The old sort leaves tests that tie in the order of the tests file.
- When it puts a test before its prerequisites, they're brought forward to just before the first test that needs them, the best ranked first. The report says when that happened.
- The C module has no time limit, so if it hangs, the command does too. Whatever it prints goes to standard error.

### The report
- A test's result doesn't depend on what ran before it.
- Totals are compared exactly, and any saving is recommended, however small it or the trial is. Hours and percentages are rounded half up, and only for display.
- The report doesn't list prerequisites.
- The same files and options always give the same report. An option that's repeated takes its last value.

### Moving and saving
- `--moves` is written in digits alone, and may be of any size.
- An order that's titled the quickest possible within a move limit has the fewest moves among equals. At the limits where that isn't promised, the title says "found", even if the order happens to be the quickest possible.
- The moves are printed in the new order's sequence. Only the finished order has to follow the prerequisites.
- Where there's a choice of which tests to move, the old order's first test stays in place if it can, then its second, and so on.
- If two runs save to one file at once, the last to finish wins.
