# Reviews
Since these reviews, the slow `--moves 2`, items 2 and 5, and the comma in item 3 have been fixed. The owner has settled that item 1 stays as it is, and README.md warns of files that are cut short. Items 4, 6 and 7 are still open.

## 2027-01-08, at ddbce49
One bug, of speed. No wrong total, wrong order or panic was seen on well-formed files, and no saved order was lost or half written.

### Bug: `--moves 2` takes 17 minutes with a thousand tests
**Input.** Run this script with the argument 1000. It makes 1,000 tests with no prerequisites, and 2,000 drives that fail about one test each.

```python
import random, sys
n, r = int(sys.argv[1]), random.Random(1)
with open("tests.csv", "w") as f:
    print("test,minutes,celsius,after", file=f)
    for i in range(n):
        print(f"t{i},{r.randint(1, 90)},{r.choice([25, 25, 55, 5])},", file=f)
with open("results.csv", "w") as f:
    print("drive", *(f"t{i}" for i in range(n)), sep=",", file=f)
    for d in range(2000):
        print(d, *("fail" if r.random() < 0.001 else "pass" for _ in range(n)), sep=",", file=f)
```

    tmp/main tests.csv results.csv --heating 0.5 --cooling 1 --moves 2

**The right answer** is a report in about two minutes, since README.md says that a limit above 1 "takes about two minutes with a thousand tests".

**What it did.** It printed nothing for 1,033 seconds, and then gave a report with two moves. On the same files and machine, `--moves 1` took 7 seconds, and no limit took 105 (README.md says about a minute). With the arguments 500 and 250, `--moves 2` took 123 and 25 seconds. Another trial of that size, with one prerequisite for all the tests, was stopped unfinished after 560 seconds.

### For the owner to decide
Each of these is a gap that README.md or NOTES.md names, and that could hurt a user.

1. **One skip with no failed prerequisite still refuses the whole trial.** If `vib` doesn't need `spin`, a drive with `fail` for `spin` and `skip` for `vib` exits 2. So results from a rig that stops a drive at its first failure still have to be edited by hand, though the ticket says only "accept `skip`". This is NOTES.md's open question.
2. **`--current` without `--moves` can ask for moves that save nothing,** and each needs sign-off. Take tests `a` to `e`, all of 5 minutes at 25 degrees, a floor that runs `e d c b a`, and two drives, of which one fails just `a`. The report lists four moves to save 20 minutes. With `--moves 1` or `--moves 99`, it saves the same 20 with one.
3. **A prerequisite can go unread with no warning,** as extra columns are ignored and the report doesn't list prerequisites. Under the headings `test,minutes,celsius,after,notes`, the row `read,5,25,spin,write` (a comma for the semicolon) exits 0, with `read` before `write` in both orders. So does a file whose last row, `read,5,25,write`, is cut short after its last comma. Results that are cut at the end of a row are likewise read as a smaller trial.
4. **The list of moves can be lost.** With `--current order.csv --save order.csv > /dev/full`, the run exits 3 after replacing order.csv, and its message doesn't say that it did. A second run says "Keep the old order", though the floor never made the moves.

### What was tried
- About 2,900 drawn trials of up to 7 tests, with skips, ties, prerequisites and odd room temperatures, against a separate replay of every order. About 260 more, of 10 to 30 tests, against the replay alone. Both orders, the counts, totals, moves and saved file agreed, and a higher limit was never slower.
- 377 orders titled "found", of 12 to 30 tests at limits of 2 to 6, against an exact search. All were within 0.01% of the quickest.
- About 100 odd files and options: skips through a passed or skipped test, encodings, line ends, stray quotes, a file repeated or cut short, extreme numbers, and awkward names saved and read back.
- Saving through links, to a pipe, over an input that was given as standard input or replaced during the run, under a limit on file size, and from 40 runs at once.
- Large trials. With 60 tests and 20,000 drives, the limits tried took under 8 seconds. A million drives with 60 tests took 5 to 11 seconds and about 410 MB, and up to 31 seconds with `--moves`.

## 2027-01-08, at 7983826
A second review of the same code, looking where the first didn't. No new bug was found. The slow `--moves 2` above is still open, and wasn't run again.

### For the owner to decide
These go on from the list above.

5. **With 80 tests or more, `--moves` can miss about half of the saving.** It was seen when the test that catches the most drives has several prerequisites that are far apart. README.md promises only "the quickest found", and the totals and moves are right, but nothing shows that the order is so far from the best. This script makes 100 tests, of which the last catches a fifth of the drives and needs seven others.

   ```python
   import random
   r, tests = random.Random(1), [f"t{i}" for i in range(100)]
   group = tests[57::6]
   def write(path, heading, rows):
       with open(path, "w") as f:
           for row in [heading, *rows]: print(*row, sep=",", file=f)
   write("tests.csv", ["test,minutes,celsius,after"], (
       [t, 5, 25, ";".join(group[:-1]) if t == "t99" else ""] if t in group
       else [t, r.randint(5, 60), r.choice([25, 25, 55, 5]), ""] for t in tests))
   rate = {t: 0 for t in group} | {"t99": 0.2}
   write("results.csv", ["drive", *tests], (
       [d, *("fail" if r.random() < rate.get(t, 0.002) else "pass" for t in tests)] for d in range(20000)))
   write("order.csv", ["test"], zip(tests))
   write("better.csv", ["test"], zip(group + [t for t in tests if t not in group]))
   ```

       tmp/main tests.csv results.csv --heating 0.5 --cooling 1 --current order.csv --moves 8

   Its eight moves save 8.6%, for a total of 67,126,817 minutes. Moving those eight tests to the start saves 19.5%, for 59,100,338, as `--current better.csv --moves 0` shows. Even `--moves 20` gives a slower order than that. With 60 tests, the worst miss was a saving of 18.0% where 20.5% could be had.
6. **Saving to the file that the report goes to loses the report, with exit 0.** After `--save out.txt > out.txt`, or the same with `>>`, the file has just the order, and there's no message. `--save /dev/stdout` keeps both.
7. **An edit to the `--current` file during a run is overwritten with no warning,** if it's the `--save` file too. The printed moves then start from an order that the file no longer had. NOTES.md gives this rule only for two runs that both save.

### What was tried
- About 190 trials of 30 to 200 tests, built around a known good order: hot tests that only pay together, or a test with scattered prerequisites. The hot ones came within 1.2% of its total, or beat it. Item 5 came from the others.
- 400 trials of 21 tests, with overlapping defects and slow changes of temperature, each made by putting one common prerequisite before 20 tests that the exact search had solved. With no limit, and at limits of 2 and 3, every order was the quickest possible.
- Other shapes of large trial: bad lots whose drives fail half or most of the tests, 1,000 tests that each need all the earlier ones, stages with many skips, and 20 tests at scattered temperatures. None took over 35 seconds. Six million drives with 60 tests took 21 seconds and 2.4 GB.
- About 40 ways of starting the command, such as with closed streams, no environment, few file handles, a deleted folder, inputs from pipes, file names that aren't UTF-8, and a renamed or damaged main.foreign. A repeated option takes its last value, with no warning.
- Interrupting, killing and suspending a search, and killing the C module's process after it had answered. A run that was ended left the `--save` file as it was, and nothing running.
- About 70 more odd files: names in other scripts or like CSV's own syntax, columns in other orders, cells that span lines, and other ways to write a number.
