import ./samples { at_room, random_trial, trial_of }
import ./suite { Test }

test "the old order is made to follow the prerequisites" {
  plan = Plan.of(trial_of([at_room(5), Test { ..at_room(1), prerequisites: [0] }], [[1]]))
  expect plan.comparison.before.order == [0, 1] and plan.is_old_order_adjusted
}

test "either search gives a plan that's no slower than the old order" {
  (test_count, is_exact) = each((1, true), (2, true), (10, true), (21, false))
  plan = Plan.of(random_trial(each(0..5), test_count))
  expect plan.is_best_possible == is_exact
  expect plan.comparison.after.total() <= plan.comparison.before.total()
}

test "times that would overflow are refused" {
  long = at_room(900_000_000_000_000)
  expect Plan.of(trial_of([long], [[]])).comparison.after.total() == 900_000_000_000_000
  expect Plan.of(trial_of([long], List.filled(11, List<suite.TestId>()))) fails TooLarge {}
  expect Plan.of(
    trial_of([Test { ..at_room(1), celsius: Int.max_value() }], [[]])
  ) fails TooLarge {}
}
