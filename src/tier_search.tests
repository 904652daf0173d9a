import ./exact_search
import ./few_moves
import ./local_search
import ./samples { count_moves, drawn_trial, hot_block_trial, random_order, random_trial, time_of }
import ./suite { is_runnable }

test "each order can run, and takes more moves and less time than the last" (
  seed: u32,
  has_ties: Bool,
) {
  test_count = 1 + Int(seed) % 24
  trial = drawn_trial(seed, test_count, has_ties)
  old_order = random_order(seed, trial)
  given = local_search.improve(trial, old_order, restart_limit: 0)
  orders = trade_offs(trial, old_order, [given], pass_limit: 2)

  expect orders[0] == old_order and orders.all(order => is_runnable(trial.tests, order))
  for at in 1..orders.size {
    expect count_moves(old_order, orders[at]) > count_moves(old_order, orders[at - 1])
    expect time_of(trial, orders[at]) < time_of(trial, orders[at - 1])
  }

  expect orders.all(order => count_moves(old_order, order) <= count_moves(old_order, given))
  expect time_of(trial, orders[orders.size - 1]) <= time_of(trial, given)
}

test "hot tests that only pay together are moved together" {
  hot_count = each(2, 5, 9)
  trial = hot_block_trial(30, hot_count)
  old_order = List.filled_by(30, id => TestId(id))

  // The seed only sets how far the search goes.
  orders = trade_offs(trial, old_order, [old_order.reversed()], pass_limit: 2)
  expect orders.map(order => count_moves(old_order, order)).has(hot_count)
  expect orders[orders.size - 1][..hot_count].sorted() == old_order[30 - hot_count..]
}

test "it matches the exact search at every limit on these trials of 10 tests" {
  seed = each(0..30)
  trial = random_trial(seed, 10)
  old_order = random_order(seed, trial)
  orders = trade_offs(trial, old_order, [exact_search.best_order(trial)])
  for limit in 0..10 {
    found = orders.last_where(order => count_moves(old_order, order) <= limit)
    expect found.map(order => time_of(trial, order))
      == time_of(trial, few_moves.best_order(trial, old_order, limit))
  }
}

test "carrying a test that stayed costs a move, and carrying one back to its gap saves one" {
  old_order: List<TestId> = [0, 1, 2, 3, 4]
  order: List<TestId> = [3, 0, 1, 2, 4]
  gaps = Gaps.of(Candidate { order, stays: find_staying(old_order, order), total: 0 }, old_order)
  (swap, uprooted, returned) = each(
    (Swap { start: 0, middle: 1, end: 4 }, 0, 1),  // Test 3 goes back.
    (Swap { start: 0, middle: 1, end: 3 }, 0, 0),  // It stops short.
    (Swap { start: 1, middle: 4, end: 5 }, 1, 0),  // Test 4 is the shorter block.
  )
  carry = Carry.of(swap)
  expect gaps.count_uprooted(carry) == uprooted and gaps.count_returned(carry) == returned
}
