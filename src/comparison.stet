// The old order beside the new one. Both are checked and replayed here, whatever proposed them, and
// the claims say that no Comparison can skip that.
import ./moves { Move, after_moves }
import ./replay { Replay, slot_time }
import ./suite { Test, TestId, follows_prerequisites, has_each_test_once, is_runnable }
import ./trial { Drive, Trial }

pub type Comparison {
  pub readonly trial: Trial,
  pub readonly before: Replay,
  pub readonly after: Replay,
}
  // Every test appears exactly once, and after its prerequisites.
  claim has_each_test_once(@trial.tests, @before.order)
  claim has_each_test_once(@trial.tests, @after.order)
  claim follows_prerequisites(@trial.tests, @before.order)
  claim follows_prerequisites(@trial.tests, @after.order)

  // Exactly the same drives pass under both orders.
  claim @before.visits.size == @trial.drives.size and @after.visits.size == @trial.drives.size
  claim every at in 0..@trial.drives.size {
    (@before.visits[at].rejected_by is none) == (@after.visits[at].rejected_by is none)
  }

  // No drive that failed a test is shipped, and no other drive is scrapped.
  claim every at, drive in @trial.drives {
    (@after.visits[at].rejected_by is none) == is_good(@trial.tests, drive)
  }

  // The totals are the time that the drives would use.
  claim @before.testing.units + @before.ramping.units == slot_time(@trial, @before.order)
  claim @after.testing.units + @after.ramping.units == slot_time(@trial, @after.order)

spec fn is_good(tests: [Test], drive: Drive) -> Bool {
  every id in 0..tests.size { not drive.failed.has(id) }
}

// An order that has every test passes just the good drives.
proof fn passes_good_drives(trial: Trial, order: [TestId]) {
  require has_each_test_once(trial.tests, order)
  claim every drive in trial.drives {
    is_good(trial.tests, drive) == every id in order { not drive.failed.has(id) }
  }
}

// Returns none if either order can't be run.
pub fn Comparison.of(trial: Trial, old_order: [TestId], new_order: [TestId]) -> Comparison? {
  claim (result is not none)
    == (is_runnable(trial.tests, old_order) and is_runnable(trial.tests, new_order))
  claim if result is some(made) {
    made.trial == trial and made.before.order == old_order and made.after.order == new_order
  }

  if not is_runnable(trial.tests, old_order) { return none }
  if not is_runnable(trial.tests, new_order) { return none }

  proof passes_good_drives(trial, old_order)  // Each order passes just the good drives.
  proof passes_good_drives(trial, new_order)  // So both pass the same drives.
  Comparison { trial, before: Replay.of(trial, old_order), after: Replay.of(trial, new_order) }
}

pub fn Comparison.recommends_new_order(self) -> Bool {
  claim result == (slot_time(@trial, @after.order) < slot_time(@trial, @before.order))

  @after.total() < @before.total()
}

pub fn Comparison.recommended_order(self) -> [TestId] {
  claim result
    == if slot_time(@trial, @after.order) < slot_time(@trial, @before.order) {
      @after.order
    } else {
      @before.order
    }

  if @recommends_new_order() { @after.order } else { @before.order }
}

// Makes the old order the new one too, unless the new one is recommended.
pub fn Comparison.keep_old_order_unless_beaten(edit self) {
  claim @trial == old @trial and @before == old @before
  claim @after.order == (old self).recommended_order()

  if not @recommends_new_order() { @after = @before }
}

// The fewest moves that turn the old order into the recommended one.
pub fn Comparison.recommended_moves(self) -> List<Move> {
  claim after_moves(@before.order, result) == @recommended_order()

  if not @recommends_new_order() { return [] }
  proof moves.runnable_orders_have_same_tests(@trial.tests, @before.order, @after.order)
  moves.between(@before.order, @after.order)
}
