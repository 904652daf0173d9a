// Replays the trial's drives through an order. A drive leaves after the first test that it fails.
import ./suite { Minutes, TestId, can_run }
import ./trial { Drive, Slot, Trial }

// One drive's time in a slot.
pub data Visit { testing: Minutes, ramping: Minutes, rejected_by: TestId? }

// There's a visit for each of the trial's drives, and the times are their totals.
pub data Replay { order: List<TestId>, visits: List<Visit>, testing: Minutes, ramping: Minutes }

pub fn Replay.total(self) -> Minutes { @testing + @ramping }

// The spec functions count in thousandths of a minute, which are the units of Minutes.
pub spec fn ramp_time(slot: Slot, from: Int, to: Int) -> Int {
  slot.heating.units * max(to - from, 0) + slot.cooling.units * max(from - to, 0)
}

// How much longer a drive holds a slot that's at `celsius`, with the `remaining` tests to go.
pub spec fn time_left(trial: Trial, drive: Drive, celsius: Int, remaining: [TestId]) -> Int {
  id = remaining.first() else return ramp_time(trial.slot, celsius, trial.slot.room)
  next = trial.tests.get(id) else return 0
  afterward = if drive.failed.has(id) {
    ramp_time(trial.slot, next.celsius, trial.slot.room)
  } else {
    time_left(trial, drive, next.celsius, remaining[1..])
  }

  ramp_time(trial.slot, celsius, next.celsius) + next.minutes.units + afterward
}

pub spec fn slot_time(trial: Trial, order: [TestId]) -> Int {
  trial.drives.sum(drive => time_left(trial, drive, trial.slot.room, order))
}

// No order that can run would use less slot time.
pub spec fn is_quickest(trial: Trial, order: [TestId]) -> Bool {
  every other: List<TestId> {
    if can_run(trial.tests, other) { slot_time(trial, order) <= slot_time(trial, other) }
  }
}

fn run_drive(trial: Trial, drive: Drive, order: [TestId]) -> Visit {
  claim result.testing.units + result.ramping.units
    == time_left(trial, drive, trial.slot.room, order)
  claim (result.rejected_by is none) == every id in order { not drive.failed.has(id) }

  var visit = Visit { testing: 0, ramping: 0, rejected_by: none }, celsius = trial.slot.room
  for at, id in order {
    invariant visit.testing.units
        + visit.ramping.units
        + time_left(trial, drive, celsius, order[at..])
      == time_left(trial, drive, trial.slot.room, order)

    next = trial.tests[id]
    visit.ramping += trial.slot.ramp(celsius, next.celsius)
    visit.testing += next.minutes
    celsius = next.celsius
    if drive.failed.has(id) {
      visit.rejected_by = id
      break
    }
  }

  visit.ramping += trial.slot.ramp(celsius, trial.slot.room)
  visit
}

pub fn Replay.of(trial: Trial, order: [TestId]) -> Replay {
  claim result.order == order
  claim result.testing.units + result.ramping.units == slot_time(trial, order)
  claim result.visits.size == trial.drives.size
  claim every at, drive in trial.drives {
    (result.visits[at].rejected_by is none) == every id in order { not drive.failed.has(id) }
  }

  var replay = Replay { order, visits: [], testing: 0, ramping: 0 }
  for drive in trial.drives {
    visit = run_drive(trial, drive, order)
    replay.testing += visit.testing
    replay.ramping += visit.ramping
    replay.visits.push(visit)
  }

  replay
}
