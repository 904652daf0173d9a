import ./exact_search
import ./samples { listed_order, random_trial, time_of }
import ./suite { is_runnable }

test "the improved order can run, and takes no longer" (seed: u32) {
  trial = random_trial(seed, 1 + Int(seed) % 30)
  start = listed_order(trial)
  improved = improve(trial, start, restart_limit: 3)
  expect is_runnable(trial.tests, improved)
  expect time_of(trial, improved) <= time_of(trial, start)
}

test "it matches the exact search on these trials of 12 tests" {
  trial = random_trial(each(0..40), 12)
  expect time_of(trial, improve(trial, listed_order(trial)))
    == time_of(trial, exact_search.best_order(trial))
}
