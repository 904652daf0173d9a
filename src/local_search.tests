import ./exact_search
import ./samples { random_trial, time_of }
import ./suite { is_runnable }

fn listed_order(trial: Trial) -> List<TestId> {
  suite.prerequisites_first(trial.tests, List.filled_by(trial.tests.size, id => TestId(id)))
}

test "the best swap is the one that replaying every swap finds" (seed: u32) {
  trial = random_trial(seed, 8)
  order = listed_order(trial)
  search = Search(trial)
  line = search.timeline(order)
  expect line.total() == time_of(trial, order).units

  for middle in 1..8 {
    var least = line.total()
    for start in 0..middle {
      for end in middle + 1..=8 {
        swapped = Swap { start, middle, end }.applied_to(order)
        if is_runnable(trial.tests, swapped) { least = min(least, time_of(trial, swapped).units) }
      }
    }

    if search.best_swap(line, middle) is some(swap) {
      expect is_runnable(trial.tests, swap.applied_to(order))
      expect time_of(trial, swap.applied_to(order)).units == least
      expect swap.saving == line.total() - least
    } else {
      expect least == line.total()
    }
  }
}

test "a limit on the tests carried leaves out just the swaps of two longer blocks" (seed: u32) {
  trial = random_trial(seed, 10)
  search = Search(trial)
  line = search.timeline(listed_order(trial))
  for middle in 1..10 {
    for max_carried in 1..5 {
      var all = List<Swap>(), limited = List<Swap>()
      search.for_each_swap(line, middle, 10, swap => all.push(swap))
      search.for_each_swap(line, middle, max_carried, swap => limited.push(swap))
      expect limited
        == all.filter(swap => min(middle - swap.start, swap.end - middle) <= max_carried)
    }
  }
}

test "the improved order can run, and takes no longer" (seed: u32) {
  trial = random_trial(seed, 1 + Int(seed) % 30)
  start = listed_order(trial)
  improved = improve(trial, start, restart_limit: 3)
  expect is_runnable(trial.tests, improved)
  expect time_of(trial, improved) <= time_of(trial, start)
}

test "it matches the exact search on these trials of 12 tests" {
  trial = random_trial(each(0..40), 12)
  expect time_of(trial, improve(trial, listed_order(trial)))
    == time_of(trial, exact_search.best_order(trial))
}
