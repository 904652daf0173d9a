// Finds a quick order within a limit on the moves from the old one.
import ./exact_search
import ./few_moves
import ./local_search
import ./moves
import ./suite { TestId, can_run }
import ./tier_search
import ./trial { Trial }

fn is_small(trial: Trial) -> Bool { trial.tests.size <= exact_search.max_tests }

// Up to this limit, the order is the quickest possible, and has the fewest moves among equals.
pub fn max_exact_limit(trial: Trial) -> Size {
  if is_small(trial) { 3 } else { 1 }
}

fn exact_order(trial: Trial, old_order: [TestId], limit: Size) -> List<TestId> {
  require limit <= max_exact_limit(trial)
  proved require trial.is_valid() and can_run(trial.tests, old_order)
  claim can_run(trial.tests, result)

  if limit == 0 { return old_order }
  if is_small(trial) {
    few_moves.best_order(trial, old_order, limit)
  } else {
    local_search.make_best_move(trial, old_order)
  }
}

// These don't depend on the limit, and they start from the best that a lower limit or none gives.
// So raising the limit can't give a slower order.
fn trade_offs(trial: Trial, old_order: [TestId]) -> List<List<TestId>> {
  proved require trial.is_valid() and can_run(trial.tests, old_order)
  claim every order in result { can_run(trial.tests, order) }

  unlimited = if is_small(trial) {
    exact_search.best_order(trial)
  } else {
    local_search.improve(trial, old_order)
  }

  exact = exact_order(trial, old_order, max_exact_limit(trial))
  tier_search.trade_offs(trial, old_order, [exact, unlimited])
}

pub fn best_order(trial: Trial, old_order: [TestId], limit: Int) -> List<TestId> {
  require limit >= 0
  proved require trial.is_valid() and can_run(trial.tests, old_order)
  claim can_run(trial.tests, result) and moves.are_same_tests(old_order, result)
  claim moves.between(old_order, result).size <= limit

  found: List<List<TestId>> = if limit <= max_exact_limit(trial) {
    [exact_order(trial, old_order, limit)]
  } else {
    trade_offs(trial, old_order)
  }

  prove every order in found { moves.are_same_tests(old_order, order) } by {
    moves.runnable_orders_have_same_tests(trial.tests, old_order, order)
  }

  found.last_where(order => moves.between(old_order, order).size <= limit)
    else panic("the exact order fits, and so does the old one")
}
