import ./samples { listed_order, random_trial, time_of }
import ./suite { is_runnable }

test "the best swap is the one that replaying every swap finds" (seed: u32) {
  trial = random_trial(seed, 8)
  order = listed_order(trial)
  pricer = Pricer(trial)
  line = pricer.timeline(order)
  expect line.total() == time_of(trial, order).units

  for middle in 1..8 {
    var least = line.total()
    for start in 0..middle {
      for end in middle + 1..=8 {
        swapped = Swap { start, middle, end }.applied_to(order)
        if is_runnable(trial.tests, swapped) { least = min(least, time_of(trial, swapped).units) }
      }
    }

    if pricer.best_swap(line, middle) is some(swap) {
      expect is_runnable(trial.tests, swap.applied_to(order))
      expect time_of(trial, swap.applied_to(order)).units == least
      expect swap.saving == line.total() - least
    } else {
      expect least == line.total()
    }
  }
}

test "a limit on the tests carried leaves out just the swaps of two longer blocks" (seed: u32) {
  trial = random_trial(seed, 10)
  pricer = Pricer(trial)
  line = pricer.timeline(listed_order(trial))
  for middle in 1..10 {
    for max_carried in 1..5 {
      var all = List<Swap>(), limited = List<Swap>()
      pricer.for_each_swap(line, middle, 10, swap => all.push(swap))
      pricer.for_each_swap(line, middle, max_carried, swap => limited.push(swap))
      expect limited
        == all.filter(swap => min(middle - swap.start, swap.end - middle) <= max_carried)
    }
  }
}
