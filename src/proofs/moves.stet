// Why the moves make the new order. The tests that stay are in the new order's sequence from the
// start, and each move adds one more to them, until all are.
part of moves

// Whether `position` gives the place of each test in the order.
spec fn locates(position: [Int], order: [TestId]) -> Bool {
  every at, id in order { id < position.size and position[id] == at }
}

spec fn place_of(position: [Int], id: Int) -> Int { position.get(id) else 0 }

// A test is settled if it stays, or if it's among the first `count` of the new order.
spec fn is_settled(stays: [Bool], position: [Int], count: Int, id: Int) -> Bool {
  (stays.get(id) else false) or place_of(position, id) < count
}

spec fn is_in_sequence(order: [TestId], stays: [Bool], position: [Int], count: Int) -> Bool {
  every later in 0..order.size {
    every earlier in 0..later {
      if is_settled(stays, position, count, order[earlier])
          and is_settled(stays, position, count, order[later]) {
        place_of(position, order[earlier]) < place_of(position, order[later])
      }
    }
  }
}

proof fn move_settles_a_test(
  order: [TestId],
  new_order: [TestId],
  stays: [Bool],
  position: [Int],
  at: Int,
  move: Move,
) {
  require locates(position, new_order), are_same_tests(order, new_order), 0 <= at < new_order.size
  require move.test == new_order[at], move.after == new_order[..at].last()
  require is_in_sequence(order, stays, position, at)
  claim are_same_tests(moved(order, move), new_order)
  claim is_in_sequence(moved(order, move), stays, position, at + 1)
}

proof fn all_settled_is_new_order(
  order: [TestId],
  new_order: [TestId],
  stays: [Bool],
  position: [Int],
) {
  require locates(position, new_order), are_same_tests(order, new_order)
  require is_in_sequence(order, stays, position, new_order.size)
  claim order == new_order
}

pub proof fn runnable_orders_have_same_tests(tests: [Test], order: [TestId], other: [TestId]) {
  require can_run(tests, order), can_run(tests, other)
  claim are_same_tests(order, other)

  suite.each_test_is_ready_in_turn(tests, order, order.size)
  suite.each_test_is_ready_in_turn(tests, other, other.size)
  suite.once_means_no_gap_or_repeat(tests, order)
  suite.once_means_no_gap_or_repeat(tests, other)
}
