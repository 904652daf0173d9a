import ./samples { all_orders, at_room, count_moves, drawn_trial, random_order, time_of, trial_of }
import ./suite { Test, is_runnable }

test "no order within the limit is quicker, or as quick in fewer moves" (
  seed: u32,
  has_ties: Bool,
) {
  test_count = 1 + Int(seed) % 6
  trial = drawn_trial(seed, test_count, has_ties)
  old_order = random_order(seed, trial)
  scores = all_orders(test_count)
    .filter(order => is_runnable(trial.tests, order))
    .map(order => (time_of(trial, order), count_moves(old_order, order)))

  for limit in 0..=3 {
    best = best_order(trial, old_order, limit)
    expect is_runnable(trial.tests, best)
    expect scores.filter(((_, moves)) => moves <= limit).min()
      == (time_of(trial, best), count_moves(old_order, best))
  }
}

test "a test moves along with a prerequisite that catches nothing" {
  follower = Test { ..at_room(1), prerequisites: [3] }
  trial = trial_of([at_room(9), at_room(9), at_room(9), at_room(1), follower], [[4]])
  expect best_order(trial, [0, 1, 2, 3, 4], 2) == [3, 4, 0, 1, 2]
}
