import ./samples { count_moves, drawn_trial, one_move_from, random_order, time_of }
import ./suite { is_runnable }

test "from any order, no spare move is left, and no time or move is added" (
  seed: u32,
  has_ties: Bool,
) {
  test_count = 1 + Int(seed) % 24
  trial = drawn_trial(seed, test_count, has_ties)
  (old_order, start) = (random_order(seed, trial), random_order(Int(seed) + 1, trial))
  order = remove(trial, old_order, start)
  (time, move_count) = (time_of(trial, order), count_moves(old_order, order))
  expect is_runnable(trial.tests, order)
  expect time <= time_of(trial, start) and move_count <= count_moves(old_order, start)

  for other in one_move_from(trial.tests, order) {
    if count_moves(old_order, other) < move_count { expect time_of(trial, other) > time }
  }
}
