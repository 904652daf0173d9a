import ./samples { count_moves, one_move_from, random_order, random_trial, tying_trial }
import ./suite { is_runnable }

test "from any order, no spare move is left, and no time or move is added" (
  seed: u32,
  has_ties: Bool,
) {
  test_count = 1 + Int(seed) % 24
  trial = if has_ties { tying_trial(seed, test_count) } else { random_trial(seed, test_count) }
  (old_order, start) = (random_order(seed, trial), random_order(Int(seed) + 1, trial))
  order = remove(trial, old_order, start)
  (time, move_count) = (Replay.of(trial, order).total(), count_moves(old_order, order))
  expect is_runnable(trial.tests, order)
  expect time <= Replay.of(trial, start).total() and move_count <= count_moves(old_order, start)

  for other in one_move_from(trial.tests, order) {
    if count_moves(old_order, other) < move_count { expect Replay.of(trial, other).total() > time }
  }
}
