// Finds a quick order when there's no limit on the moves.
//
// A run with no limit gets its order here, and a run with a limit chooses among these orders too.
// That's why a limit that they fit is never slower than no limit, so any change to the order that's
// found with no limit belongs in this module.
import ./exact_search
import ./local_search
import ./replay { is_quickest }
import ./spare_moves
import ./suite { TestId, can_run }
import ./trial { Trial }

// Whether the order is the quickest possible.
pub fn is_exact(trial: Trial) -> Bool { trial.tests.size <= exact_search.max_tests }

pub fn best_order(trial: Trial, old_order: [TestId]) -> List<TestId> {
  proved require trial.is_valid() and can_run(trial.tests, old_order)
  claim can_run(trial.tests, result) and if is_exact(trial) { is_quickest(trial, result) }

  if is_exact(trial) {
    exact_search.best_order(trial)
  } else {
    local_search.improve(trial, old_order)
  }
}

pub data Orders { as_found: List<TestId>, without_spare_moves: List<TestId> }

// The best order, before and after the moves that save nothing are taken out.
pub fn best_orders(trial: Trial, old_order: [TestId]) -> Orders {
  proved require trial.is_valid() and can_run(trial.tests, old_order)
  claim can_run(trial.tests, result.as_found) and can_run(trial.tests, result.without_spare_moves)
  claim if is_exact(trial) { is_quickest(trial, result.without_spare_moves) }

  as_found = best_order(trial, old_order)
  Orders { without_spare_moves: spare_moves.remove(trial, old_order, as_found), as_found }
}
