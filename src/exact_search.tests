import ./samples { all_orders, at_room, random_trial, time_of, trial_of }
import ./suite { Test, is_runnable }

test "a test that only catches another's drives goes last" {
  trial = trial_of([at_room(10), at_room(11), at_room(10)], [[0, 1], [0, 1], [2]])
  expect best_order(trial) == [0, 2, 1]
}

test "a prerequisite that catches nothing goes first only if what follows repays it" {
  follower = Test { ..at_room(1), prerequisites: [1] }
  failures: List<List<TestId>> = [[0], [2], [2]]
  expect best_order(trial_of([at_room(10), at_room(5), follower], failures)) == [1, 2, 0]
  expect best_order(trial_of([at_room(10), at_room(50), follower], failures)) == [0, 1, 2]
}

test "hot tests stay together, so that the slot is only heated once" {
  hot = Test { ..at_room(10), celsius: 35 }
  trial = trial_of([hot, at_room(30), hot], [[0], [0], [0], [0], [0], [0], [1], []])
  expect best_order(trial) == [0, 2, 1]
}

test "no order that can run is quicker" (seed: u32) {
  trial = random_trial(seed, 1 + Int(seed) % 6)
  best = best_order(trial)
  expect is_runnable(trial.tests, best)

  runnable = all_orders(trial.tests.size).filter(order => is_runnable(trial.tests, order))
  expect runnable.map(order => time_of(trial, order)).min() == time_of(trial, best)
}
