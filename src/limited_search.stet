// Finds a quick order within a limit on the moves from the old one.
part proofs/limited_search

import ./exact_search
import ./few_moves
import ./moves
import ./suite { Test, TestId, can_run, is_good_start }
import ./swaps { Pricer, Swap }
import ./tier_search
import ./trial { Trial }
import ./unlimited_search

fn is_small(trial: Trial) -> Bool { trial.tests.size <= exact_search.max_tests }

// Up to this limit, the order is the quickest possible, and has the fewest moves among equals.
pub fn max_exact_limit(trial: Trial) -> Size {
  if is_small(trial) { 3 } else { 1 }
}

// Returns the quickest order that's at most one move from `start`, which is `start` if it ties. To
// move a test is to swap it with a block beside it.
fn make_best_move(trial: Trial, start: [TestId]) -> List<TestId> {
  proved require can_run(trial.tests, start)
  claim can_run(trial.tests, result)

  pricer = Pricer(trial)
  line = pricer.timeline(start)
  var best = Swap { start: 0, middle: 0, end: 0 }
  for middle in 1..start.size {
    pricer.for_each_swap(line, middle, 1, swap => {
      if swap.saving > best.saving { best = swap }
    })
  }

  proof swaps.allowed_swap_can_run(trial.tests, start, best)
  best.applied_to(start)
}

fn exact_order(trial: Trial, old_order: [TestId], limit: Size) -> List<TestId> {
  require limit <= max_exact_limit(trial)
  proved require trial.is_valid() and can_run(trial.tests, old_order)
  claim can_run(trial.tests, result)

  if limit == 0 { return old_order }
  if is_small(trial) {
    few_moves.best_order(trial, old_order, limit)
  } else {
    make_best_move(trial, old_order)
  }
}

// Puts a test at the start along with all that it needs, in their old sequence. The tier search can
// miss this, since bringing the prerequisites forward saves nothing until the last has come.
fn with_test_first(tests: [Test], old_order: [TestId], first: TestId) -> List<TestId> {
  proved require can_run(tests, old_order)
  claim can_run(tests, result)

  proof suite.once_means_no_gap_or_repeat(tests, old_order)
  var leads = List.filled_by(tests.size, id => id == first)
  for at, id in reverse old_order {
    invariant every later in at..old_order.size { brings_needs(tests, leads, old_order[later]) }

    if not leads[id] { continue }
    prerequisites = tests[id].prerequisites
    for count, needed in prerequisites {
      invariant every later in at + 1..old_order.size {
        brings_needs(tests, leads, old_order[later])
      }

      invariant every other in prerequisites[..count] { leads[other] }

      leads[needed] = true
    }
  }

  proof leaders_can_go_first(tests, old_order, leads, old_order.size)
  old_order.filter(id => leads[id]) + old_order.filter(id => not leads[id])
}

// These don't depend on the limit, and they include the best that a lower limit or none gives. So
// raising the limit can't give a slower order.
fn orders_for_any_limit(trial: Trial, old_order: [TestId]) -> List<List<TestId>> {
  proved require trial.is_valid() and can_run(trial.tests, old_order)
  claim every order in result { can_run(trial.tests, order) }

  unlimited = unlimited_search.best_orders(trial, old_order)
  exact = exact_order(trial, old_order, max_exact_limit(trial))
  var orders = tier_search.trade_offs(trial, old_order, [exact, unlimited.as_found])
  orders.push(unlimited.without_spare_moves)
  for id in old_order { orders.push(with_test_first(trial.tests, old_order, id)) }
  orders
}

// Among equally quick orders that it finds, returns one with the fewest moves.
pub fn best_order(trial: Trial, old_order: [TestId], limit: Int) -> List<TestId> {
  require limit >= 0
  proved require trial.is_valid() and can_run(trial.tests, old_order)
  claim can_run(trial.tests, result) and moves.are_same_tests(old_order, result)
  claim moves.between(old_order, result).size <= limit

  found: List<List<TestId>> = if limit <= max_exact_limit(trial) {
    [exact_order(trial, old_order, limit)]
  } else {
    orders_for_any_limit(trial, old_order)
  }

  pricer = Pricer(trial)
  var best: List<TestId>? = none, least = (Int.max_value(), 0)
  for order in found {
    proof moves.runnable_orders_have_same_tests(trial.tests, old_order, order)
    move_count = moves.between(old_order, order).size
    if move_count > limit { continue }

    score = (pricer.timeline(order).total(), move_count)
    if score < least {
      best = order
      least = score
    }
  }

  best else panic("the exact order fits, and so does the old one")
}
