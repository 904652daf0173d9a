// A full trial, in which every drive ran every test that it could, and the slots that the drives
// are tested in.
import ./suite { Celsius, Minutes, Test, TestId, can_be_ordered, can_run }

pub type MinutesPerDegree = Minutes where it >= 0, "can't be negative"

// A slot is at room temperature when it takes a drive, and isn't free until it's there again.
pub data Slot { room: Celsius, heating: MinutesPerDegree, cooling: MinutesPerDegree }

pub data Drive { failed: List<TestId>, skipped: List<TestId> = [] }
pub data Trial { tests: List<Test>, drives: List<Drive>, slot: Slot }

// What the searches need of a trial, which reading its files is proved to give.
pub spec fn Trial.is_valid(self) -> Bool {
  can_be_ordered(@tests) and every drive in @drives {
    every id in drive.failed { id < @tests.size }
  }
}

// In every order that can run, the drive fails a test before it gets to this one.
spec fn Drive.never_reaches(self, tests: [Test], id: TestId) -> Bool {
  every order: List<TestId> {
    if can_run(tests, order) {
      every at in 0..order.size {
        if order[at] == id {
          any earlier in 0..at { @failed.has(order[earlier]) }
        }
      }
    }
  }
}

// So no total depends on a result that the drive doesn't have, and it can't pass without one.
pub spec fn Drive.has_harmless_skips(self, tests: [Test]) -> Bool {
  every id in @skipped { @never_reaches(tests, id) and not @failed.is_empty() }
}

// Finds a test that the drive skipped, though it failed nothing that the test needs, directly or
// through others. `order` is any that can run.
pub fn Drive.unexplained_skip(self, tests: [Test], order: [TestId]) -> TestId? {
  proved require can_run(tests, order) and every id in @skipped { id < tests.size }
  claim if result is none { @has_harmless_skips(tests) }

  if @skipped.is_empty() { return none }

  var is_blocked = List.filled(tests.size, false)
  for at, id in order {
    invariant every other in 0..tests.size {
      if is_blocked[other] { @never_reaches(tests, other) and not @failed.is_empty() }
    }

    invariant every other in order[..at] { is_blocked[other] or not @skipped.has(other) }

    if tests[id].prerequisites.any(needed => is_blocked[needed] or @failed.has(needed)) {
      is_blocked[id] = true
    } else if @skipped.has(id) {
      return id
    }
  }

  proof suite.once_means_no_gap_or_repeat(tests, order)
  none
}

// The time that it takes to change temperature.
pub fn Slot.ramp(self, from: Celsius, to: Celsius) -> Minutes {
  if to > from { @heating * (to - from) } else { @cooling * (from - to) }
}

// How much longer a slot is held if its drive goes on to `next`, instead of leaving from `celsius`.
// That includes the change in the trip back to room temperature, so a drive's time is the sum of
// its steps wherever it stops, which is what the searches rely on.
pub fn Slot.step(self, celsius: Celsius, next: Test) -> Minutes {
  detour = @ramp(celsius, next.celsius) + @ramp(next.celsius, @room) - @ramp(celsius, @room)
  next.minutes + detour
}
