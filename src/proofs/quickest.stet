// Why no order is quicker than the exact search's. Each entry of the table is the least, over the
// tests that could go next, of that step's time and the entry that it leads to. So any order takes
// at least as long as the table says, and one that always takes the best step takes just that long.
part of exact_search

spec fn step_time(slot: Slot, celsius: Int, next: Test) -> Int {
  next.minutes.units
    + ramp_time(slot, celsius, next.celsius)
    + ramp_time(slot, next.celsius, slot.room)
    - ramp_time(slot, celsius, slot.room)
}

// The levels and the survivors are the trial's.
spec fn Solver.has_time_inputs(self) -> Bool {
  @trial.tests.size <= max_tests
    and @temperatures.first() == @trial.slot.room
    and @level_of_test.size == @trial.tests.size
    and (every id, level in @level_of_test { @temperatures.get(level) == @trial.tests[id].celsius })
    and @survivors.size == 1 << @trial.tests.size
    and every set, count in @survivors { count == survivors_of(@trial, set) }
}

spec fn Solver.entry(self, level: Int, done: Int) -> Int {
  row = @time_left.get(level) else return 0
  time = row.get(done) else return 0
  time.units
}

// The time of all the drives that pass `done`, to go on to this test.
spec fn time_of_step(trial: Trial, done: Int, celsius: Int, id: Int) -> Int {
  next = trial.tests.get(id) else return 0
  step_time(trial.slot, celsius, next) * survivors_of(trial, done)
}

spec fn Solver.celsius(self, level: Int) -> Int { @temperatures.get(level) else 0 }

spec fn Solver.level_of(self, id: Int) -> Int { @level_of_test.get(id) else 0 }

// The time from here to the end, going by the table, if this test is next.
spec fn Solver.time_via(self, done: Int, level: Int, id: Int) -> Int {
  time_of_step(@trial, done, @celsius(level), id) + @entry(@level_of(id), with_test(done, id))
}

spec fn Solver.is_best(self, done: Int, level: Int, id: Int) -> Bool {
  is_open(@trial.tests, done, id) and every other in 0..@trial.tests.size {
    if is_open(@trial.tests, done, other) {
      @time_via(done, level, id) <= @time_via(done, level, other)
    }
  }
}

spec fn Solver.is_solved(self, done: Int, level: Int) -> Bool {
  any id in 0..@trial.tests.size {
    @is_best(done, level, id) and @entry(level, done) == @time_via(done, level, id)
  }
}

spec fn Solver.is_solved_from(self, first: Int) -> Bool {
  @trial.tests.size <= max_tests and every level in 0..@temperatures.size {
    @entry(level, (1 << @trial.tests.size) - 1) == 0
      and every done in first..(1 << @trial.tests.size) - 1 { @is_solved(done, level) }
  }
}

spec fn Solver.level_after(self, order: [TestId]) -> Int {
  if order.last() is some(id) { @level_of(id) } else { 0 }
}

spec fn Solver.is_best_at_each_step(self, order: [TestId]) -> Bool {
  every at, id in order {
    @is_best(bits_of(order[..at]), @level_after(order[..at]), id)
  }
}

spec fn differ_only_at(before: Solver, after: Solver, done: Int, level: Int) -> Bool {
  before.trial == after.trial
    and before.temperatures == after.temperatures
    and before.level_of_test == after.level_of_test
    and every other_level in 0..after.temperatures.size {
      every set in 0..1 << max_tests {
        (set == done and other_level == level)
          or after.entry(other_level, set) == before.entry(other_level, set)
      }
    }
}

// A step only leads to a larger set, so it doesn't read the entry that has changed.
proof fn steps_are_unchanged(
  before: Solver,
  after: Solver,
  done: Int,
  level: Int,
  set: Int,
  other_level: Int,
) {
  require before.has_time_inputs(),
    differ_only_at(before, after, done, level),
    is_set(set),
    done <= set
  claim every id in 0..after.trial.tests.size {
    if is_open(after.trial.tests, set, id) {
      after.time_via(set, other_level, id) == before.time_via(set, other_level, id)
    }
  } by {
    prove with_test(set, id) > set
  }
}

proof fn entry_leaves_larger_sets_solved(before: Solver, after: Solver, done: Int, level: Int) {
  require before.has_time_inputs(), differ_only_at(before, after, done, level)
  require 0 <= done < (1 << before.trial.tests.size) - 1, 0 <= level < before.temperatures.size
  require before.is_solved_from(done + 1), every lower in 0..level { before.is_solved(done, lower) }
  require any id in 0..before.trial.tests.size {
    before.is_best(done, level, id) and after.entry(level, done) == before.time_via(done, level, id)
  }

  claim after.is_solved_from(done + 1)
  claim every lower in 0..level + 1 { after.is_solved(done, lower) } by {
    steps_are_unchanged(before, after, done, level, done, lower)
  }

  prove every other_level in 0..after.temperatures.size {
    every set in done + 1..(1 << after.trial.tests.size) - 1 { after.is_solved(set, other_level) }
  } by {
    prove before.is_solved(set, other_level)
    steps_are_unchanged(before, after, done, level, set, other_level)
  }
}

// The time that `rest` adds for the drives that pass `done`, over leaving from `celsius` now.
spec fn time_added(trial: Trial, drives: [Drive], done: Int, celsius: Int, rest: [TestId]) -> Int {
  drives.sum(drive => if passes(drive, done) {
    replay.time_left(trial, drive, celsius, rest) - ramp_time(trial.slot, celsius, trial.slot.room)
  } else {
    0
  })
}

proof fn passing_one_more(drive: Drive, done: Int, id: Int) {
  require is_set(done), 0 <= id < max_tests, every other in drive.failed { other < max_tests }
  claim passes(drive, with_test(done, id))
    == (passes(drive, done) and not has_test(bits_of(drive.failed), id)) by bits
  claim has_test(bits_of(drive.failed), id) == drive.failed.any(other => other == id) by {
    bits_are_members(drive.failed, max_tests, 0)
  }
}

proof fn time_splits_at_first_step(
  trial: Trial,
  drives: [Drive],
  done: Int,
  celsius: Int,
  rest: [TestId],
) {
  require is_set(done), rest.size > 0, rest[0] < trial.tests.size <= max_tests
  require every drive in drives {
    every id in drive.failed { id < max_tests }
  }

  claim time_added(trial, drives, done, celsius, rest)
    == step_time(trial.slot, celsius, trial.tests[rest[0]]) * drives.count(
      drive => passes(drive, done)
    ) + time_added(trial, drives, with_test(done, rest[0]), trial.tests[rest[0]].celsius, rest[1..])

  if drives.last() is some(last) {
    time_splits_at_first_step(trial, drives[..drives.size - 1], done, celsius, rest)
    passing_one_more(last, done, rest[0])
  }
}

// The time that the tests from position `at` on add to the order's total.
spec fn Solver.time_after(self, order: [TestId], at: Int) -> Int {
  if not (0 <= at <= order.size) { return 0 }
  time_added(
    @trial,
    @trial.drives,
    bits_of(order[..at]),
    @celsius(@level_after(order[..at])),
    order[at..],
  )
}

spec fn Solver.is_finished(self) -> Bool {
  is_searchable(@trial) and @has_time_inputs() and @is_solved_from(0)
}

proof fn table_bounds_the_rest(solver: Solver, order: [TestId], at: Int) {
  require solver.is_finished(), can_run(solver.trial.tests, order), 0 <= at <= order.size
  decreases order.size - at
  claim solver.time_after(order, at)
    >= solver.entry(solver.level_after(order[..at]), bits_of(order[..at]))
  claim if solver.is_best_at_each_step(order) {
    solver.time_after(order, at)
      == solver.entry(solver.level_after(order[..at]), bits_of(order[..at]))
  }

  (tests, done, level) = (solver.trial.tests, bits_of(order[..at]), solver.level_after(order[..at]))
  suite.each_test_is_ready_in_turn(tests, order, at)
  full_set_means_full_order(tests, order[..at])
  if at < order.size {
    id = order[at]
    table_bounds_the_rest(solver, order, at + 1)
    open_means_ready(tests, order[..at], id)
    time_splits_at_first_step(
      solver.trial,
      solver.trial.drives,
      done,
      solver.celsius(level),
      order[at..],
    )
    prove solver.celsius(solver.level_of(id)) == tests[id].celsius
    prove solver.time_after(order, at)
      == time_of_step(solver.trial, done, solver.celsius(level), id)
        + solver.time_after(order, at + 1)
    prove solver.is_solved(done, level)
    prove solver.entry(level, done) <= solver.time_via(done, level, id)
    prove if solver.is_best_at_each_step(order) {
      solver.entry(level, done) == solver.time_via(done, level, id)
    } by {
      prove solver.is_best(done, level, id)
    }
  } else {
    prove solver.time_after(order, at) == 0
  }
}

proof fn all_time_is_added(solver: Solver, order: [TestId]) {
  require solver.has_time_inputs()
  claim solver.time_after(order, 0) == slot_time(solver.trial, order)
}

proof fn best_steps_are_quickest(solver: Solver, order: [TestId]) {
  require solver.is_finished(),
    can_run(solver.trial.tests, order),
    solver.is_best_at_each_step(order)
  claim is_quickest(solver.trial, order)

  table_bounds_the_rest(solver, order, 0)
  all_time_is_added(solver, order)
  prove every other: List<TestId> {
    if can_run(solver.trial.tests, other) {
      slot_time(solver.trial, order) <= slot_time(solver.trial, other)
    }
  } by {
    table_bounds_the_rest(solver, other, 0)
  }
}
