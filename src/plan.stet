// Gets the old order, searches for a new one, and compares them.
import ./comparison { Comparison }
import ./exact_search
import ./local_search
import ./old_sort
import ./replay { is_quickest }
import ./suite { can_run }
import ./trial { Trial }

pub data Plan {
  comparison: Comparison,
  is_best_possible: Bool,
  is_old_order_adjusted: Bool,  // The old sort put a test before one of its prerequisites.
}

pub data TooLarge {}

// Whether even the slowest order's total fits in an Int, with room for the searches to add a few
// such totals together.
fn can_be_counted(trial: Trial) -> Bool {
  slot = trial.slot
  round_trip_per_degree = max(F64(slot.heating.units) + F64(slot.cooling.units), 1.0)
  var longest_visit = 0.0
  for test in trial.tests {
    degrees = test.celsius.checked_sub(slot.room) else return false
    longest_visit += F64(test.minutes.units) + F64(degrees).abs() * round_trip_per_degree
  }

  longest_visit * F64(trial.drives.size) < 1e18
}

pub fn Plan.of(trial: Trial) -> Plan {
  proved require trial.is_valid()
  claim if succeeds { result.comparison.trial == trial }
  claim if succeeds { result.is_best_possible == (trial.tests.size <= 20) }
  claim if succeeds and result.is_best_possible {
    is_quickest(trial, result.comparison.after.order)
  }

  if not can_be_counted(trial) { fail TooLarge {} }

  ranking = old_sort.ranking(trial)
  prove suite.can_be_ordered(trial.tests)  // So this can't fail.
  old_order = suite.prerequisites_first(trial.tests, ranking) catch _ {
    panic("prerequisites have no cycle")
  }

  is_best_possible = trial.tests.size <= exact_search.max_tests
  new_order = if is_best_possible {
    exact_search.best_order(trial)
  } else {
    local_search.improve(trial, old_order)
  }

  prove can_run(trial.tests, old_order) and can_run(trial.tests, new_order)  // So this can't fail.
  comparison = Comparison.of(trial, old_order, new_order) else panic("both orders can run")
  Plan { comparison, is_best_possible, is_old_order_adjusted: old_order != ranking }
}
