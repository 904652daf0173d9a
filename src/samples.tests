// Trials, orders and plain measures of them, for the other modules' tests.
import random
import ./replay { Replay }
import ./suite { Minutes, Test, TestId, TestMinutes }
import ./trial { Drive, Slot, Trial }

pub fn trial_of(tests: [Test], failures: [List<TestId>]) -> Trial {
  Trial {
    tests,
    drives: failures.map(failed => Drive { failed }),
    slot: Slot { room: 25, heating: 0.5, cooling: 2 },
  }
}

pub fn at_room(minutes: TestMinutes) -> Test { Test { name: "t", minutes, celsius: 25 } }

// A trial with prerequisites, several temperatures, and a few defects that each fail several tests.
pub fn random_trial(seed: Int, test_count: Size) -> Trial {
  var rng = random.new(seed)
  ids = shuffled(test_count, edit rng)

  var tests = List.filled(test_count, at_room(1))
  for at, id in ids {
    tests[id] = Test {
      name: "t{id}",
      minutes: TestMinutes.units(125 * rng.between(1, 400)),
      celsius: [-5, 25, 25, 40, 60][rng.below(5)],
      prerequisites: ids[..at].filter(_ => rng.below(test_count) == 0),
    }
  }

  defects = List.filled_by(2 * test_count, _ => rng.sample(ids, rng.below(4)))
  failures = List.filled_by(rng.between(1, 8 * test_count), _ => defects[rng.below(defects.size)])
  var trial = trial_of(tests, failures)
  if rng.chance(0.3) { trial.slot = Slot { room: 20, heating: 0, cooling: 0.01 } }
  trial
}

// Whether the drive failed anything that the test needs, directly or through others.
pub fn has_failed_prerequisite(tests: [Test], drive: Drive, id: TestId) -> Bool {
  tests[id].prerequisites.any(needed => {
    drive.failed.has(needed) or has_failed_prerequisite(tests, drive, needed)
  })
}

// Turns most of the passes that follow a failed prerequisite into skips.
pub fn add_skips(edit trial: Trial, edit rng: random.Rng) {
  for edit drive in trial.drives {
    for id in 0..trial.tests.size {
      can_skip = not drive.failed.has(id) and has_failed_prerequisite(trial.tests, drive, id)
      if can_skip and rng.chance(0.7) { drive.skipped.push(id) }
    }
  }
}

// A trial in which many orders take the same time.
fn tying_trial(seed: Int, test_count: Size) -> Trial {
  var trial = random_trial(seed, test_count)
  trial.drives.truncate(3)
  for edit test in trial.tests {
    test.minutes = 1
    test.celsius = max(test.celsius, 40)
  }

  trial
}

pub fn drawn_trial(seed: Int, test_count: Size, has_ties: Bool) -> Trial {
  if has_ties { tying_trial(seed, test_count) } else { random_trial(seed, test_count) }
}

// The last `hot_count` tests are hot and catch drives, and the rest catch none. Heating takes so
// long that moving only some of the hot tests to the start costs time.
pub fn hot_block_trial(test_count: Size, hot_count: Size) -> Trial {
  cold_count = test_count - hot_count
  hot = Test { ..at_room(1), celsius: 1000 }
  failures = List.filled(hot_count + 1, List<TestId>())
  var trial = trial_of(List.filled(cold_count, at_room(1)) + List.filled(hot_count, hot), failures)
  for at in 0..hot_count { trial.drives[at].failed.push(cold_count + at) }
  trial
}

// The tests in the order that they're listed, with prerequisites brought forward.
pub fn listed_order(trial: Trial) -> List<TestId> {
  suite.runnable_order(trial.tests, suite.as_listed(trial.tests))
}

// An order that can run.
pub fn random_order(seed: Int, trial: Trial) -> List<TestId> {
  var rng = random.new(seed + 1)
  suite.prerequisites_first(trial.tests, shuffled(trial.tests.size, edit rng))
}

pub fn all_orders(test_count: Size) -> List<List<TestId>> {
  var orders: List<List<TestId>> = [[]]
  for id in 0..test_count {
    orders =
      orders.flat_map(order => List.filled_by(id + 1, at => order[..at] + [id] + order[at..]))
  }

  orders
}

pub fn shuffled(test_count: Size, edit rng: random.Rng) -> List<TestId> {
  var order = List.filled_by(test_count, id => TestId(id))
  rng.shuffle(edit order)
  order
}

pub fn make_move(edit order: List<TestId>, test: TestId, after: TestId?) {
  order.retain(id => id != test)
  at = if after is some(other) { 1 + (order.find(other) else panic("it's a test")) } else { 0 }
  order.insert(at, test)
}

// The orders that can run, and are made by putting one test back anywhere.
pub fn one_move_from(tests: [Test], order: [TestId]) -> List<List<TestId>> {
  var orders = List<List<TestId>>()
  for id in order {
    rest = order.filter(other => other != id)
    for at in 0..=rest.size { orders.push(rest[..at] + [id] + rest[at..]) }
  }

  orders.filter(other => suite.is_runnable(tests, other))
}

pub fn time_of(trial: Trial, order: [TestId]) -> Minutes { Replay.of(trial, order).total() }

// Every test outside the orders' longest common subsequence has to move.
pub fn count_moves(old_order: [TestId], new_order: [TestId]) -> Int {
  var common = List.filled(old_order.size + 1, List.filled(new_order.size + 1, 0))
  for row, id in old_order {
    for column, other in new_order {
      common[row + 1][column + 1] = if id == other {
        common[row][column] + 1
      } else {
        max(common[row][column + 1], common[row + 1][column])
      }
    }
  }

  old_order.size - common[old_order.size][new_order.size]
}
