import ./exact_search
import ./local_search
import ./report
import ./samples {
  at_room, count_moves, drawn_trial, one_move_from, random_order, random_trial, time_of, trial_of,
}
import ./suite { Celsius, Test, TestMinutes }
import ./trial { Drive, MinutesPerDegree }

test "the old order is made to follow the prerequisites" {
  plan = Plan.of(trial_of([at_room(5), Test { ..at_room(1), prerequisites: [0] }], [[1]]))
  expect plan.comparison.before.order == [0, 1] and plan.old_source is :adjusted
}

test "either search gives a plan that's no slower than the old order" {
  (test_count, is_exact) = each((1, true), (2, true), (10, true), (21, false))
  plan = Plan.of(random_trial(each(0..5), test_count))
  expect plan.is_best_possible == is_exact
  expect plan.comparison.after.total() <= plan.comparison.before.total()
}

test "the floor's order is the old one, and the old module isn't called" {
  trial = trial_of([at_room(1), at_room(5)], [[0]])
  plan = Plan.of(trial, Request { current: [1, 0] })
  expect plan.comparison.before.order == [1, 0] and plan.comparison.after.order == [0, 1]
  expect old_sort.OldSort.rank.calls.is_empty()
}

test "the floor's order is also the new one if nothing is quicker" {
  test_count = each(3, 21)
  trial = trial_of(List.filled(test_count, at_room(1)), [[]])
  current = List.filled_by(test_count, id => TestId(id)).reversed()
  expect Plan.of(trial, Request { current }).comparison.after.order == current
}

test "no move from the floor's order is spare, and the search's total is matched" (
  seed: u32,
  has_ties: Bool,
) {
  set_time_limit(120s)
  test_count = if seed % 16 == 15 { 21 } else { 1 + Int(seed) % 12 }
  trial = drawn_trial(seed, test_count, has_ties)
  current = random_order(seed, trial)
  plan = Plan.of(trial, Request { current })
  chosen = plan.comparison.after
  for other in one_move_from(trial.tests, chosen.order) {
    if count_moves(current, other) < plan.moves.size {
      expect time_of(trial, other) > chosen.total()
    }
  }

  searched = if test_count <= 20 {
    exact_search.best_order(trial)
  } else {
    local_search.improve(trial, current)
  }

  expect chosen.total() <= time_of(trial, searched)
}

fn within(limit: Int) -> Request { Request { move_limit: MoveLimit.read("{limit}") } }

test "an order is only called the best possible for 1 move, or for 3 with up to 20 tests" {
  (test_count, limit, is_exact) =
    each((20, 3, true), (5, 4, false), (21, 0, true), (21, 1, true), (21, 2, false))
  plan = Plan.of(random_trial(1, test_count), within(limit))
  expect plan.is_best_possible == is_exact and plan.moves.size <= limit
}

test "times that would overflow are refused" {
  long = at_room(900_000_000_000_000)
  expect Plan.of(trial_of([long], [[]])).comparison.after.total() == 900_000_000_000_000
  expect Plan.of(trial_of([long], List.filled(11, List<suite.TestId>()))) fails TooLarge {}
  expect Plan.of(
    trial_of([Test { ..at_room(1), celsius: Int.max_value() }], [[]])
  ) fails TooLarge {}
}

// What a trial's times are made longer by, apart from its tests' minutes.
type Stretch = rates | temperatures

// Makes every step of every drive take `factor` times as long.
fn stretched(take trial: Trial, factor: Int, stretch: Stretch) -> Trial {
  for edit test in trial.tests {
    test.minutes = TestMinutes.units(test.minutes.units * factor)
    if stretch is :temperatures { test.celsius = Celsius((test.celsius + 5) * factor) }
  }

  match stretch {
    :temperatures => trial.slot.room = Celsius((trial.slot.room + 5) * factor)
    :rates => {
      trial.slot.heating = MinutesPerDegree.units(trial.slot.heating.units * factor)
      trial.slot.cooling = MinutesPerDegree.units(trial.slot.cooling.units * factor)
    }
  }

  trial
}

// The factor that makes the trial take 10^15 minutes, if every drive ran every test and went back
// to room temperature after each.
fn factor_at_limit(trial: Trial) -> Int {
  slot = trial.slot
  visit = trial.tests.sum(
    test => test.minutes + slot.ramp(slot.room, test.celsius) + slot.ramp(test.celsius, slot.room)
  )
  1_000_000_000_000_000_000 / (visit.units * trial.drives.size)
}

test "just under the limit, either search finds the order that it does for short times" {
  var trial = random_trial(each(0..3), each(10, 24))

  // With mostly good drives and little change of temperature, the totals come close to the limit.
  if each(false, true) {
    trial.drives.grow_by(20 * trial.drives.size, Drive { failed: [] })
    trial.slot.heating = 0.001
    trial.slot.cooling = 0.001
  }

  short = Plan.of(trial).comparison
  expect short.recommends_new_order()

  (stretch, limit) = (each(Stretch.all), factor_at_limit(trial))
  factor = limit - limit / 1000
  plan = Plan.of(stretched(trial, factor, stretch))
  long = plan.comparison
  expect long.before.order == short.before.order and long.after.order == short.after.order
  expect long.before.total() == short.before.total() * factor
  expect long.after.total() == short.after.total() * factor
  expect report.render(plan).contains("Use the new order.")

  expect Plan.of(stretched(trial, limit + limit / 1000, stretch)) fails TooLarge {}
}

test "just under the limit, a move limit gives the moves that it does for short times" {
  (test_count, move_limit) = each((10, 3), (10, 5), (24, 1), (24, 5))
  var trial = random_trial(0, test_count)
  trial.drives.grow_by(20 * trial.drives.size, Drive { failed: [] })
  trial.slot.heating = 0.001
  trial.slot.cooling = 0.001

  limit = factor_at_limit(trial)
  long = stretched(trial, limit - limit / 1000, :rates)
  expected = Plan.of(trial, within(move_limit)).moves
  expect not expected.is_empty() and Plan.of(long, within(move_limit)).moves == expected
}
