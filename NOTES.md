# Notes

## Open questions
- **Where is the old C module?** Neither it nor its file format was supplied. legacy/rank.c is a stand-in that follows SPEC.md's description, and the command hands it the results, which it has read from CSV. Until the real module is linked in, "the old order" is the stand-in's.
- **What does the floor do when the old sort puts a test before its prerequisite?** We assume that the prerequisite is brought forward, to just before the first test that needs it. The report says when that happened. Another practice would give the old order another total.
- **Is a slot free as soon as its drive fails?** We assume that it first has to return to room temperature, since the next drive starts there. If drives are swapped in a hot slot, both totals are too high, and the best order may differ.
- **Can a test's result depend on what ran before it?** We assume not, as long as its prerequisites have run. One trial can't show such an effect, so list any that's known as a prerequisite.
- **Is any saving enough?** As SPEC.md says, only the supplied results count. A small saving on a small trial is recommended, though it may not hold for other drives.
- **Should the report list each test's prerequisites?** It doesn't, so nothing shows one that was never read. That happens if it's typed under another heading, such as `notes`, or if the tests file is cut short inside its last `after` cell. Both files look valid.
- **How long may the C module take?** It has no time limit, so if it hangs, the command does too, until it's stopped. The stand-in can't hang, and a limit would have to suit the real module on the largest trial.

## Rules that must always hold
1. Every test appears exactly once in each order.
2. No test runs before its prerequisites.
3. Exactly the same drives pass under both orders. A drive that failed any test never passes, and no good drive is rejected.
4. The new order is recommended only if it takes fewer total minutes on the supplied results.
5. The slot time that's reported is what the drives would use: each one's tests up to its first failure, and every change of temperature.
6. Results that are incomplete or unclear are refused, and never guessed at.

## Other rules
- The old sort leaves tests that tie in the order of the tests file.
- The same files and options always give the same report.
- When a test brings several prerequisites forward, the best ranked goes first.
- Totals are compared exactly. Hours and percentages are rounded half up, and only for display.
- A test has to take some time, and its name can't be blank or have a semicolon or a control character.
- These are refused: a repeated test, serial number or heading (even of the serial numbers or an extra column), a serial number that spans lines, an unknown or circular prerequisite, a test with no column of results, a column of results with no test, and a file with no rows.
- Extra columns in the tests file are ignored. But one to the right of `after` has to have a heading or be empty, since it may hold a prerequisite that spilled over.
- Spaces and tabs around a cell are ignored, but they have to be inside its quotes if it has any. Except around a number, other spaces and invisible marks are ignored too, such as a no-break space.
- Names and serial numbers are case-sensitive, but `pass` and `fail` aren't.
- A trial is refused as too large to add up if an order could take around 10^15 minutes.
- Whatever the C module prints goes to standard error.
