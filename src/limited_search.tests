import ./local_search
import ./samples { count_moves, drawn_trial, one_move_from, random_order, time_of }
import ./spare_moves
import ./suite { is_runnable }

test "with over 20 tests, no single move is quicker than the one that's made" (
  seed: u32,
  has_ties: Bool,
) {
  trial = drawn_trial(seed, 21, has_ties)
  old_order = random_order(seed, trial)
  expect best_order(trial, old_order, 0) == old_order

  var least = (time_of(trial, old_order), 0)
  for order in one_move_from(trial.tests, old_order) {
    least = min(least, (time_of(trial, order), 1))
  }

  best = best_order(trial, old_order, 1)
  expect is_runnable(trial.tests, best)
  expect (time_of(trial, best), count_moves(old_order, best)) == least
}

fn needs(trial: Trial, id: TestId, other: TestId) -> Bool {
  trial.tests[id].prerequisites.any(needed => needed == other or needs(trial, needed, other))
}

// For each test, the order that starts with it and all that it needs, in their old sequence.
fn each_test_first(trial: Trial, old_order: [TestId]) -> List<List<TestId>> {
  old_order.map(id => old_order.sorted_by(other => other != id and not needs(trial, id, other)))
}

test "a higher limit is never slower, and matches the unlimited order or any test first if it fits" {
  set_time_limit(120s)
  (seed, test_count) = each((0, 1), (1, 5), (2, 9), (3, 9), (4, 12), (5, 21))
  trial = drawn_trial(seed, test_count, has_ties: each(false, true))
  old_order = random_order(seed, trial)
  unlimited = if test_count <= 20 {
    exact_search.best_order(trial)
  } else {
    local_search.improve(trial, old_order)
  }

  rivals =
    each_test_first(trial, old_order) + [unlimited, spare_moves.remove(trial, old_order, unlimited)]
  var last_time = time_of(trial, old_order)
  for limit in 0..=test_count {
    order = best_order(trial, old_order, limit)
    time = time_of(trial, order)
    expect is_runnable(trial.tests, order) and count_moves(old_order, order) <= limit
    expect time <= last_time
    for rival in rivals {
      if count_moves(old_order, rival) <= limit { expect time <= time_of(trial, rival) }
    }

    last_time = time
  }
}
