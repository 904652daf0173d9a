// Lemmas about orders.
part of suite

// Whether `is_placed` is true for just the tests in `order`.
spec fn marks(is_placed: [Bool], tests: [Test], order: [TestId]) -> Bool {
  is_placed.size == tests.size and every id in 0..tests.size { is_placed[id] == order.has(id) }
}

// Says "exactly once" without counting.
pub proof fn once_means_no_gap_or_repeat(tests: [Test], order: [TestId]) {
  require every id in order { id < tests.size }
  claim has_each_test_once(tests, order)
    == (order.all_distinct(id => id) and every id in 0..tests.size { order.has(id) })

  prove if has_each_test_once(tests, order) {
    every at in 0..order.size {
      every earlier in 0..at { order[earlier] != order[at] }
    }
  } by {
    prove every at in 0..order.size {
      every earlier in 0..at { order[earlier] != order[at] }
    } by {
      if order[earlier] == order[at] { repeat_counts_twice(order, earlier, at, order[at]) }
    }
  }
}

proof fn repeat_counts_twice(order: [TestId], earlier: Int, at: Int, id: Int) {
  require 0 <= earlier < at < order.size, order[earlier] == id, order[at] == id
  claim order.count(other => other == id) > 1
}

pub proof fn ready_test_extends_start(tests: [Test], order: [TestId], id: TestId) {
  require is_good_start(tests, order), is_ready(tests, order, id)
  claim is_good_start(tests, order + [id])
}

pub proof fn full_start_can_run(tests: [Test], order: [TestId]) {
  require is_good_start(tests, order), every id in 0..tests.size { order.has(id) }
  claim can_run(tests, order)
}

pub proof fn full_start_has_every_test(tests: [Test], order: [TestId]) {
  require is_good_start(tests, order)
  claim order.size <= tests.size
  claim (order.size == tests.size) == every id in 0..tests.size { order.has(id) }

  pigeonhole_in_range(order, id => id, 0, tests.size)
  if every id in 0..tests.size { order.has(id) } {
    pigeonhole_in_range(
      range_list(0, tests.size),
      id => order.find_where(other => other == id) else 0,
      0,
      order.size,
    )
  }
}

pub proof fn each_test_is_ready_in_turn(tests: [Test], order: [TestId], at: Int) {
  require can_run(tests, order), 0 <= at <= order.size
  claim order.size == tests.size and is_good_start(tests, order[..at])
  claim if at < order.size { is_ready(tests, order[..at], order[at]) }

  once_means_no_gap_or_repeat(tests, order)
  full_start_has_every_test(tests, order)
}

// No test in a cycle can be the first of them to run.
proof fn cycle_never_starts(tests: [Test], ids: [TestId], order: [TestId], count: Int) {
  require is_cycle(tests, ids), follows_prerequisites(tests, order), 0 <= count <= order.size
  claim every id in ids { not order[..count].has(id) }

  if count > 0 { cycle_never_starts(tests, ids, order, count - 1) }
}

proof fn cycle_prevents_any_order(tests: [Test], ids: [TestId]) {
  require is_cycle(tests, ids)
  claim not can_be_ordered(tests)

  prove every order: List<TestId> {
    if follows_prerequisites(tests, order) { not has_each_test_once(tests, order) }
  } by {
    cycle_never_starts(tests, ids, order, order.size)
    prove not order.has(ids[0])
  }
}
