// Why a swap keeps an order able to run.
part of swaps

spec fn Swap.fits(self, order: [TestId]) -> Bool { 0 <= @start <= @middle <= @end <= order.size }

// Whether the test at position `later` has the one at `earlier` as a prerequisite.
spec fn needs(tests: [Test], order: [TestId], later: Int, earlier: Int) -> Bool {
  0 <= later < order.size
    and 0 <= earlier < order.size
    and order[later] < tests.size
    and tests[order[later]].prerequisites.has(order[earlier])
}

// No test in middle..end needs one in start..middle.
spec fn are_independent(tests: [Test], order: [TestId], start: Int, middle: Int, end: Int) -> Bool {
  every earlier in start..middle {
    every later in middle..end { not needs(tests, order, later, earlier) }
  }
}

pub spec fn Swap.is_allowed(self, tests: [Test], order: [TestId]) -> Bool {
  @fits(order) and are_independent(tests, order, @start, @middle, @end)
}

// Whether `needed_at` covers the first `count` tests of the order.
spec fn lists_needs(needed_at: [List<Int>], tests: [Test], order: [TestId], count: Int) -> Bool {
  needed_at.size == order.size + 1 and every earlier in 0..order.size {
    every later in 0..count {
      if needs(tests, order, later, earlier) { needed_at[earlier].has(later) }
    }
  }
}

pub spec fn Timeline.is_sound(self, tests: [Test]) -> Bool {
  can_run(tests, @order) and lists_needs(@needed_at, tests, @order, @order.size)
}

spec fn swapped(order: [TestId], swap: Swap) -> [TestId] {
  if not swap.fits(order) { return order }
  order[..swap.start]
    + order[swap.middle..swap.end]
    + order[swap.start..swap.middle]
    + order[swap.end..]
}

pub proof fn swap_keeps_each_test(tests: [Test], order: [TestId], swap: Swap) {
  require has_each_test_once(tests, order)
  claim has_each_test_once(tests, swapped(order, swap))
}

pub proof fn allowed_swap_can_run(tests: [Test], order: [TestId], swap: Swap) {
  require can_run(tests, order), swap.is_allowed(tests, order)
  claim can_run(tests, swapped(order, swap))

  swap_keeps_each_test(tests, order, swap)
}
