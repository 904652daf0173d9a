import ./suite { Test }

fn hot_and_cold(failures: [List<TestId>]) -> Trial {
  Trial {
    tests: [
      Test { name: "hot", minutes: 10, celsius: 55 },
      Test { name: "cold", minutes: 2.5, celsius: 5 },
    ],
    drives: failures.map(failed => Drive { failed }),
    slot: Slot { room: 25, heating: 0.5, cooling: 2 },
  }
}

test "a good drive runs every test, and returns to room temperature" {
  // It heats for 15 minutes, cools for 100 and heats for 10.
  expect Replay.of(hot_and_cold([[]]), [0, 1]).visits
    == [Visit { testing: 12.5, ramping: 125, rejected_by: none }]
}

test "a bad drive leaves after the first test that it fails" {
  trial = hot_and_cold([[0, 1]])
  expect Replay.of(trial, [0, 1]).visits == [Visit { testing: 10, ramping: 75, rejected_by: 0 }]
  expect Replay.of(trial, [1, 0]).visits == [Visit { testing: 2.5, ramping: 50, rejected_by: 1 }]
}

test "the total covers every drive" {
  expect Replay.of(hot_and_cold([[], [0], [1]]), [0, 1]).total() == 360
  expect Replay.of(hot_and_cold([]), [0, 1]).total() == 0
}
