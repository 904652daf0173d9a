# Reviews

## 2027-01-08, at ddbce49
One bug, of speed. No wrong total, wrong order or panic was seen on well-formed files, and no saved order was lost or half written.

### Bug: `--moves 2` takes 17 minutes with a thousand tests
**Input.** Run this script with the argument 1000. It makes 1,000 tests with no prerequisites, and 2,000 drives that fail about one test each.

```python
import random, sys
n, r = int(sys.argv[1]), random.Random(1)
with open("tests.csv", "w") as f:
    print("test,minutes,celsius,after", file=f)
    for i in range(n):
        print(f"t{i},{r.randint(1, 90)},{r.choice([25, 25, 55, 5])},", file=f)
with open("results.csv", "w") as f:
    print("drive", *(f"t{i}" for i in range(n)), sep=",", file=f)
    for d in range(2000):
        print(d, *("fail" if r.random() < 0.001 else "pass" for _ in range(n)), sep=",", file=f)
```

    tmp/main tests.csv results.csv --heating 0.5 --cooling 1 --moves 2

**The right answer** is a report in about two minutes, since README.md says that a limit above 1 "takes about two minutes with a thousand tests".

**What it did.** It printed nothing for 1,033 seconds, and then gave a report with two moves. On the same files and machine, `--moves 1` took 7 seconds, and no limit took 105 (README.md says about a minute). With the arguments 500 and 250, `--moves 2` took 123 and 25 seconds. Another trial of that size, with one prerequisite for all the tests, was stopped unfinished after 560 seconds.

### For the owner to decide
Each of these is a gap that README.md or NOTES.md names, and that could hurt a user.

1. **One skip with no failed prerequisite still refuses the whole trial.** If `vib` doesn't need `spin`, a drive with `fail` for `spin` and `skip` for `vib` exits 2. So results from a rig that stops a drive at its first failure still have to be edited by hand, though the ticket says only "accept `skip`". This is NOTES.md's open question.
2. **`--current` without `--moves` can ask for moves that save nothing,** and each needs sign-off. Take tests `a` to `e`, all of 5 minutes at 25 degrees, a floor that runs `e d c b a`, and two drives, of which one fails just `a`. The report lists four moves to save 20 minutes. With `--moves 1` or `--moves 99`, it saves the same 20 with one.
3. **A prerequisite can go unread with no warning,** as extra columns are ignored and the report doesn't list prerequisites. Under the headings `test,minutes,celsius,after,notes`, the row `read,5,25,spin,write` (a comma for the semicolon) exits 0, with `read` before `write` in both orders. So does a file whose last row, `read,5,25,write`, is cut short after its last comma. Results that are cut at the end of a row are likewise read as a smaller trial.
4. **The list of moves can be lost.** With `--current order.csv --save order.csv > /dev/full`, the run exits 3 after replacing order.csv, and its message doesn't say that it did. A second run says "Keep the old order", though the floor never made the moves.

### What was tried
- About 2,900 drawn trials of up to 7 tests, with skips, ties, prerequisites and odd room temperatures, against a separate replay of every order. About 260 more, of 10 to 30 tests, against the replay alone. Both orders, the counts, totals, moves and saved file agreed, and a higher limit was never slower.
- 377 orders titled "found", of 12 to 30 tests at limits of 2 to 6, against an exact search. All were within 0.01% of the quickest.
- About 100 odd files and options: skips through a passed or skipped test, encodings, line ends, stray quotes, a file repeated or cut short, extreme numbers, and awkward names saved and read back.
- Saving through links, to a pipe, over an input that was given as standard input or replaced during the run, under a limit on file size, and from 40 runs at once.
- Large trials. With 60 tests and 20,000 drives, the limits tried took under 8 seconds. A million drives with 60 tests took 5 to 11 seconds and about 410 MB, and up to 31 seconds with `--moves`.
