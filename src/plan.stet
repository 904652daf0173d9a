// Gets the old order, searches for a new one, and compares them.
import ./comparison { Comparison }
import ./limited_search
import ./move_limit { MoveLimit }
import ./moves { Move, after_moves }
import ./old_sort
import ./replay { is_quickest }
import ./suite { TestId, can_run }
import ./trial { Trial }
import ./unlimited_search

// What the user asked for, beyond the trial.
pub data Request { current: List<TestId>? = none, move_limit: MoveLimit? = none }

fn Request.wants_moves(self) -> Bool { @current is not none or @move_limit is not none }

// Where the old order came from. It's adjusted if the old sort put a test before a prerequisite.
pub type Source = sorted | adjusted | current

pub data Plan {
  comparison: Comparison,
  old_source: Source,
  move_limit: MoveLimit?,
  is_best_possible: Bool,  // Within the move limit, if there is one.
  moves: List<Move>,       // These are only listed on request.
}

pub data TooLarge {}

// Whether even the slowest order's total fits in an Int, with room for the searches to add a few
// such totals together.
fn can_be_counted(trial: Trial) -> Bool {
  slot = trial.slot
  round_trip_per_degree = max(F64(slot.heating.units) + F64(slot.cooling.units), 1.0)
  var longest_visit = 0.0
  for test in trial.tests {
    degrees = test.celsius.checked_sub(slot.room) else return false
    longest_visit += F64(test.minutes.units) + F64(degrees).abs() * round_trip_per_degree
  }

  longest_visit * F64(trial.drives.size) < 1e18
}

fn find_old_order(trial: Trial, request: Request) -> (List<TestId>, Source) {
  proved require trial.is_valid()
  proved require if request.current is some(order) { can_run(trial.tests, order) }
  claim if succeeds { can_run(trial.tests, result.0) }

  if request.current is some(order) { return (order, :current) }

  ranking = old_sort.ranking(trial)
  order = suite.runnable_order(trial.tests, ranking)
  (order, if order == ranking { :sorted } else { :adjusted })
}

// Returns the order, and whether it's the best possible.
fn find_new_order(trial: Trial, old_order: [TestId], request: Request) -> (List<TestId>, Bool) {
  proved require trial.is_valid() and can_run(trial.tests, old_order)
  claim can_run(trial.tests, result.0)

  if request.move_limit?.count() is some(limit) {
    is_exact = limit <= limited_search.max_exact_limit(trial)
    return (limited_search.best_order(trial, old_order, limit), is_exact)
  }

  // A limit that this order fits must never be slower. The limited search gets the same orders, so
  // that holds as long as they aren't changed here.
  order = if request.wants_moves() {
    unlimited_search.best_orders(trial, old_order).without_spare_moves
  } else {
    unlimited_search.best_order(trial, old_order)
  }

  (order, unlimited_search.is_exact(trial))
}

pub fn Plan.of(trial: Trial, request: Request = Request {}) -> Plan {
  proved require trial.is_valid()
  proved require if request.current is some(order) { can_run(trial.tests, order) }
  claim if succeeds { result.comparison.trial == trial }
  claim if request.current is some(order) {
    old_sort.ranking never called and if succeeds { result.comparison.before.order == order }
  }

  claim if succeeds and request.move_limit is none {
    result.is_best_possible == (trial.tests.size <= 20)
      and if result.is_best_possible { is_quickest(trial, result.comparison.after.order) }
  }

  claim if succeeds and (request.current is not none or request.move_limit is not none) {
    after_moves(result.comparison.before.order, result.moves) == result.comparison.after.order
      and result.moves.is_empty() != result.comparison.recommends_new_order()
  }

  claim if succeeds and request.move_limit is some(limit) { result.moves.size <= limit.count() }

  if not can_be_counted(trial) { fail TooLarge {} }

  (old_order, old_source) = find_old_order(trial, request)
  (new_order, is_best_possible) = find_new_order(trial, old_order, request)
  prove can_run(trial.tests, old_order) and can_run(trial.tests, new_order)  // So this can't fail.
  var comparison = Comparison.of(trial, old_order, new_order) else panic("both orders can run")

  var moves = List<Move>()
  if request.wants_moves() {
    // Each move needs sign-off, so the floor isn't shown a different order that saves nothing.
    comparison.keep_old_order_unless_beaten()
    moves = comparison.recommended_moves()
  }

  Plan { comparison, old_source, move_limit: request.move_limit, is_best_possible, moves }
}
