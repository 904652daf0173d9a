// Prices the swaps of two adjacent blocks of tests in an order, for the searches. A swap can carry
// a test along with its prerequisites, or with the others at its temperature. Times here are in
// thousandths of a minute.
part proofs/swaps

import ./suite { Test, TestId, can_run, has_each_test_once, positions_by_test }
import ./trial { Trial }

// The drives that fail the same tests.
data Group { failed: List<TestId>, drives: Int }

// The drives of a group, and the positions of the tests that they fail, in ascending order.
pub data Failures { positions: List<Int>, drives: Int }

// Where an order spends its time. Each list has an item for each position, and one for the end.
pub data Timeline {
  order: List<TestId>,
  leaving: List<List<Failures>>,  // The drives whose first failure is here.
  needed_at: List<List<Int>>,     // The positions of the tests that need this one.
  entering: List<Int>,            // How many drives get this far.
  elapsed: List<Int>,             // One drive's time for the steps before this.
  spent: List<Int>,               // All the drives' time for those steps.
}

pub fn Timeline.total(self) -> Int { @spent[@order.size] }

// Swaps the tests in start..middle with those in middle..end.
pub data Swap { start: Int, middle: Int, end: Int, saving: Int = 0 }

pub fn Swap.applied_to(self, order: [TestId]) -> List<TestId> {
  claim @fits(order) and result == swapped(order, self)

  order[..@start] + order[@middle..@end] + order[@start..@middle] + order[@end..]
}

// Holds what's worked out once for a trial, to price any of its orders.
pub type Pricer {
  pub readonly trial: read Trial,
  groups: List<Group>,
  first_steps: List<Int>,  // By test.
  steps: List<List<Int>>,  // By the test before, and then by test.
}

pub fn Pricer.new(trial: Trial) -> Pricer {
  claim result.trial == trial

  var counts = Map<List<TestId>, Int>()
  for drive in trial.drives {
    if not drive.failed.is_empty() { counts.increment(drive.failed) }
  }

  (tests, slot) = (trial.tests, trial.slot)
  Pricer {
    trial,
    groups: counts.map((failed, drives) => Group { failed, drives }),
    first_steps: tests.map(next => slot.step(slot.room, next).units),
    steps: tests.map(last => tests.map(next => slot.step(last.celsius, next).units)),
  }
}

// How many failures are gone through to lay out or price an order.
pub fn Pricer.failure_count(self) -> Int { @groups.sum(group => group.failed.size) }

fn Pricer.step(self, previous: TestId?, next: TestId) -> Int {
  if previous is some(id) { @steps[id][next] } else { @first_steps[next] }
}

fn find_needs(tests: [Test], order: [TestId], position: [Int]) -> List<List<Int>> {
  proved require every at, id in order { id < position.size and position[id] == at }
  claim lists_needs(result, tests, order, order.size)

  var needed_at = List.filled(order.size + 1, List<Int>())
  for at, id in order {
    prerequisites = tests[id].prerequisites
    for count, needed in prerequisites {
      invariant every earlier in 0..order.size {
        if prerequisites[..count].has(order[earlier]) { needed_at[earlier].has(at) }
      }

      needed_at[position[needed]].push(at)
    }
  }

  needed_at
}

pub fn Pricer.timeline(self, take order: List<TestId>) -> Timeline {
  proved require can_run(@trial.tests, order)
  claim result.is_sound(@trial.tests) and result.order == order

  proof suite.once_means_no_gap_or_repeat(@trial.tests, order)
  position = positions_by_test(order)
  needed_at = find_needs(@trial.tests, order, position)

  var leaving = List.filled(order.size + 1, List<Failures>())
  for group in @groups {
    positions = group.failed.map(id => position[id]).sorted()
    first = positions[0]
    leaving[first].push(Failures { positions, drives: group.drives })
  }

  var entering: List<Int> = [@trial.drives.size]
  var elapsed: List<Int> = [0], spent: List<Int> = [0]
  for at, id in order {
    step = @step(order[..at].last(), id)
    elapsed.push(elapsed[at] + step)
    spent.push(spent[at] + step * entering[at])
    entering.push(entering[at] - leaving[at].sum(failures => failures.drives))
  }

  Timeline { order, leaving, needed_at, entering, elapsed, spent }
}

// Visits each swap at `middle` that keeps the prerequisites. It calls the block before `middle` the
// delayed one, and the other the advanced one. Both grow a test at a time, so that each swap is
// priced from running totals, without replaying any drive. The shorter block has at most
// `max_carried` tests, so with 1, each swap is a move of one test.
pub fn Pricer.for_each_swap(self, line: Timeline, middle: Int, max_carried: Size, visit: fn(Swap)) {
  proved require line.is_sound(@trial.tests) and 0 <= middle <= line.order.size

  order = line.order

  // For each position from `middle` on, the drives that its test would catch once it's advanced,
  // and the sum of their elapsed times on leaving the delayed block as it stands.
  var caught = List.filled_by(order.size, at => line.entering[at] - line.entering[at + 1])
  var exit_times = caught.map(drives => drives * line.elapsed[middle])

  var last_end: Int = order.size
  for start in reverse 0..middle {
    // This is why every swap that's priced below keeps the prerequisites.
    invariant are_independent(@trial.tests, order, start, middle, last_end)

    if middle - start > max_carried { last_end = min(last_end, middle + max_carried) }

    // No test can be advanced past one that it needs.
    spec end_before = last_end
    for count, at in line.needed_at[start] {
      invariant middle <= last_end <= end_before
      invariant every later in line.needed_at[start][..count] {
        later < middle or later >= last_end
      }

      if at >= middle { last_end = min(last_end, at) }
    }

    for failures in line.leaving[start] {
      at = failures.positions.first_where(position => position >= middle) else continue
      caught[at] += failures.drives
      exit_times[at] += failures.drives * line.elapsed[start + 1]
    }

    var previous: TestId? = order[..start].last(), survivors = line.entering[start]
    var advanced = 0, rest_of_delayed = line.spent[middle] - line.spent[start + 1]
    for at in middle..last_end {
      id = order[at]
      advanced += survivors * @step(previous, id)
      previous = id
      survivors -= caught[at]
      rest_of_delayed -= exit_times[at] - caught[at] * line.elapsed[start + 1]

      end = at + 1
      delayed = survivors * @step(id, order[start]) + rest_of_delayed
      var saving = line.spent[end] - line.spent[start] - advanced - delayed
      if order.get(end) is some(next) {
        saving += line.entering[end] * (@step(id, next) - @step(order[middle - 1], next))
      }

      visit(Swap { start, middle, end, saving })
    }
  }
}

// Returns the swap at `middle` that saves the most, if any saves time.
pub fn Pricer.best_swap(self, line: Timeline, middle: Int) -> Swap? {
  proved require line.is_sound(@trial.tests) and 0 <= middle <= line.order.size
  claim if result is some(swap) { swap.is_allowed(@trial.tests, line.order) }

  var best: Swap? = none
  @for_each_swap(line, middle, line.order.size, swap => {
    invariant if best is some(chosen) { chosen.is_allowed(@trial.tests, line.order) }

    if swap.saving > (best?.saving else 0) { best = swap }
  })

  best
}
