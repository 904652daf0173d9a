import random
import ./samples { add_skips, at_room, random_trial, trial_of }
import ./suite { Test }

expect minutes_text(1200) == "1,200" and minutes_text(0.25) == "0.25" and minutes_text(0) == "0"
expect hours_text(100) == "1.67" and hours_text(60_000) == "1,000.00"

test "a report has both orders, their totals and a recommendation" {
  tests = [
    Test { name: "scan", minutes: 10, celsius: 25 },
    Test { name: "rescan", minutes: 11, celsius: 25 },
    Test { name: "warm seek", minutes: 10, celsius: 27 },
  ]

  // The trip to 27 degrees and back takes 5 minutes. The third drive is spared the rescan.
  expect render(Plan.of(trial_of(tests, [[0, 1], [0, 1], [2], []]))) == """
    Old order: by failures per minute
    #  Test       Minutes  Celsius  Fails  Rejects
    1  scan            10       25      2        2
    2  rescan          11       25      2        0
    3  warm seek       10       27      1        1

    New order: the quickest possible for these drives
    #  Test       Minutes  Celsius  Fails  Rejects
    1  scan            10       25      2        2
    2  warm seek       10       27      1        1
    3  rescan          11       25      2        0

                                  Old order  New order
    Drives tested                         4          4
    Drives passed                         1          1
    Minutes testing                      82         71
    Minutes changing temperature         10         10
    Total minutes                        92         81
    Slot hours                         1.53       1.35

    Use the new order. It saves 0.18 slot hours (11 min, 12.0%) on these results.

    """
}

test "the old order is kept when no drive fails" {
  report = render(Plan.of(trial_of([at_room(2), at_room(1)], [[]])))
  expect report.ends_with(
    "Keep the old order. The new one takes no fewer minutes on these results.\n"
  )
}

test "an order from the local search isn't called the quickest possible" {
  expect render(Plan.of(random_trial(1, 21))).contains("there may be a quicker one")
}

test "skips add their row to the report, and change nothing else" (seed: u32) {
  var rng = random.new(seed), trial = random_trial(seed, 1 + Int(seed) % 8)
  var expected = render(Plan.of(trial)).lines().map(line => copy line)

  add_skips(edit trial, edit rng)
  count = trial.drives.count(drive => drive.skipped.size > 0)
  if count > 0 {
    above = expected.find_where(line => line.starts_with("Drives tested")) else panic("it's a row")
    headings = expected[above - 1]
    old_width = headings.trim_suffix("New order").trim_end().size
    start = "Drives with a skip".pad_end(old_width - "{count}".size) + "{count}"
    expected.insert(above + 1, start + "{count}".pad_start(headings.size - old_width))
  }

  expect render(Plan.of(trial)) == expected.join("\n") + "\n"
}

test "a move names its tests unescaped" {
  tests = [Test { ..at_room(1), name: `3.5" a\b` }, Test { ..at_room(1), name: `"x", y` }]
  trial = trial_of(tests, [])
  expect move_line(trial, Move { test: 0, after: none }) == `Move "3.5" a\b" to the start.` + "\n"
  expect move_line(trial, Move { test: 1, after: 0 })
    == `Move ""x", y" to just after "3.5" a\b".` + "\n"
}
