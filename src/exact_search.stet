// Finds the quickest of all the orders, by dynamic programming. The time that's still to come
// depends only on the slot's temperature and on the set of tests that are done, so each such state
// is solved once. A set is an Int with a bit for each test.
part proofs/exact_search, proofs/survivors, proofs/quickest

import ./replay { is_quickest, ramp_time, slot_time }
import ./suite { Celsius, Minutes, Test, TestId, can_be_ordered, can_run, is_good_start, is_ready }
import ./trial { Drive, Slot, Trial }

// Each further test doubles the time and the memory.
pub const max_tests = 20

pub fn set_of(ids: [TestId]) -> Int {
  proved require every id in ids { id < max_tests }
  claim result == bits_of(ids)

  var set = 0
  for id in ids { set |= 1 << id }
  set
}

// For each set of tests, how many drives pass them all. A drive that several of them catch is only
// lost once, which is what the old sort overlooks.
pub fn count_survivors(trial: Trial) -> List<Int> {
  proved require is_searchable(trial)
  claim result.size == 1 << trial.tests.size
  claim every set in 0..result.size { result[set] == survivors_of(trial, set) }

  all_tests = (1 << trial.tests.size) - 1
  var survivors = List.filled(all_tests + 1, 0)
  for at, drive in trial.drives {
    invariant every set in 0..survivors.size {
      survivors[set] == tally(trial.drives[..at], trial.tests.size, set, 0)
    }

    proof tally_starts_at_passed_set(trial.drives[..at], drive, trial.tests.size)
    prove trial.drives[..at + 1] == trial.drives[..at] + [drive]
    survivors[all_tests ^ set_of(drive.failed)] += 1
  }

  // A drive that passes a set also passes each of its subsets.
  for id in 0..trial.tests.size {
    bit = 1 << id
    for set in 0..survivors.size {
      invariant every other in 0..survivors.size {
        survivors[other]
          == tally(trial.drives, trial.tests.size, other, if other < set { id + 1 } else { id })
      }

      proof tally_frees_a_test(trial.drives, trial.tests.size, set, id)
      if (set & bit) == 0 { survivors[set] += survivors[set | bit] }
    }
  }

  prove every set in 0..survivors.size { survivors[set] == survivors_of(trial, set) } by {
    tally_ends_at_survivors(trial, set)
  }

  survivors
}

// A level is a position in `temperatures`, and level 0 is the room's.
type Solver {
  trial: read Trial,
  temperatures: List<Celsius>,
  level_of_test: List<Size>,
  prerequisites: List<Int>,
  survivors: List<Int>,
  time_left: List<List<Minutes>>,  // By level, and then by the set of tests that are done.
}

fn Solver.new(trial: Trial) -> Solver {
  proved require is_searchable(trial)
  claim result.trial == trial and result.is_set_up() and result.has_time_inputs()
  claim every level in 0..result.temperatures.size {
    result.entry(level, (1 << trial.tests.size) - 1) == 0
  }

  var temperatures: List<Celsius> = [trial.slot.room]
  for test in trial.tests { temperatures.push_unique(test.celsius) }

  Solver {
    trial,
    level_of_test: trial.tests.map(
      test => temperatures.find(test.celsius) else panic("it's listed")
    ),
    prerequisites: trial.tests.map(test => set_of(test.prerequisites)),
    survivors: count_survivors(trial),
    time_left: temperatures.map(_ => List.filled(1 << trial.tests.size, Minutes.units(0))),
    temperatures,
  }
}

// Returns the test to run next, and the time from here to the end. Every larger set has to have
// been solved.
fn Solver.best_next(self, done: Int, level: Size) -> (TestId, Minutes) {
  proved require @is_set_up() and 0 <= done < (1 << @trial.tests.size) - 1
  proved require @has_time_inputs()
  claim @is_best(done, level, result.0) and result.1.units == @time_via(done, level, result.0)

  var best: (TestId, Minutes)? = none
  for id, test in @trial.tests {
    invariant if best is some((chosen, least)) {
      is_open(@trial.tests, done, chosen)
        and least.units == @time_via(done, level, chosen)
        and every other in 0..id {
          if is_open(@trial.tests, done, other) { least.units <= @time_via(done, level, other) }
        }
    }

    invariant if best is none {
      every other in 0..id { not is_open(@trial.tests, done, other) }
    }

    bit = 1 << id
    if (done & bit) != 0 or (@prerequisites[id] & ~done) != 0 { continue }

    step = @trial.slot.step(@temperatures[level], test)
    time = step * @survivors[done] + @time_left[@level_of_test[id]][done | bit]
    prove step.units == step_time(@trial.slot, @temperatures[level], test)
    prove time.units == @time_via(done, level, id)
    if best is some((_, least)) and least <= time { continue }
    best = (id, time)
  }

  proof some_test_is_open(@trial.tests, done)
  prove best is not none  // So the search never reaches a dead end.
  best else panic("prerequisites have no cycle, so some test can always run")
}

pub fn best_order(trial: Trial) -> List<TestId> {
  require trial.tests.size <= max_tests
  proved require is_searchable(trial)
  claim can_run(trial.tests, result) and is_quickest(trial, result)

  all_tests = (1 << trial.tests.size) - 1
  var solver = Solver(trial)
  for done in reverse 0..all_tests {
    // A step only leads to a larger set, and those have all been solved.
    invariant solver.has_time_inputs() and solver.is_solved_from(done)

    for level in 0..solver.temperatures.size {
      invariant every lower in 0..level { solver.is_solved(done, lower) }

      (_, time) = solver.best_next(done, level)
      spec before = solver
      solver.time_left[level][done] = time
      proof entry_leaves_larger_sets_solved(before, solver, done, level)
    }
  }

  var order = List<TestId>(), level: Size = 0
  while order.size < trial.tests.size {
    invariant is_good_start(trial.tests, order)
    invariant level == solver.level_after(order) and solver.is_best_at_each_step(order)

    proof full_set_means_full_order(trial.tests, order)
    (id, _) = solver.best_next(set_of(order), level)
    proof open_means_ready(trial.tests, order, id)
    order.push(id)
    level = solver.level_of_test[id]
  }

  proof pigeonhole_in_range(order, id => id, 0, trial.tests.size)
  proof suite.full_start_can_run(trial.tests, order)
  proof best_steps_are_quickest(solver, order)
  order
}
