// The factory's tests, and which orders they may run in.
part proofs/suite

pub type Minutes = Decimal(3)
pub type TestMinutes = Minutes where it > 0, "has to be more than 0"
pub type Celsius = Int where it >= -273, "is below absolute zero"

// A test's position in the list of tests. An order is a list of these.
pub type TestId = Size

pub data Test {
  name: Text,
  minutes: TestMinutes,
  celsius: Celsius,
  prerequisites: List<TestId> = [],
}

// Each of these tests has to follow the next one, and the last has to follow the first.
pub data Cycle { ids: List<TestId> }

pub spec fn has_each_test_once(tests: [Test], order: [TestId]) -> Bool {
  (every id in order { id < tests.size })
    and (every id in 0..tests.size { order.count(other => other == id) == 1 })
}

pub spec fn follows_prerequisites(tests: [Test], order: [TestId]) -> Bool {
  every at in 0..order.size {
    order[at] < tests.size
      and every needed in tests[order[at]].prerequisites { order[..at].has(needed) }
  }
}

pub spec fn can_run(tests: [Test], order: [TestId]) -> Bool {
  has_each_test_once(tests, order) and follows_prerequisites(tests, order)
}

pub spec fn can_be_ordered(tests: [Test]) -> Bool {
  any order: List<TestId> { can_run(tests, order) }
}

pub spec fn has_known_prerequisites(tests: [Test]) -> Bool {
  every test in tests {
    every needed in test.prerequisites { needed < tests.size }
  }
}

// The order may be unfinished, but so far it repeats no test and follows the prerequisites.
pub spec fn is_good_start(tests: [Test], order: [TestId]) -> Bool {
  follows_prerequisites(tests, order) and order.all_distinct(id => id)
}

// Whether the test can go next after those that are done.
pub spec fn is_ready(tests: [Test], done: [TestId], id: Int) -> Bool {
  0 <= id < tests.size
    and not done.has(id)
    and every needed in tests[id].prerequisites { done.has(needed) }
}

// Each of these tests has to follow the next one.
spec fn is_chain(tests: [Test], ids: [TestId]) -> Bool {
  (every id in ids { id < tests.size })
    and (every at in 1..ids.size { tests[ids[at - 1]].prerequisites.has(ids[at]) })
}

spec fn is_cycle(tests: [Test], ids: [TestId]) -> Bool {
  ids.size > 0 and is_chain(tests, ids) and tests[ids[ids.size - 1]].prerequisites.has(ids[0])
}

pub fn is_runnable(tests: [Test], order: [TestId]) -> Bool {
  claim result == can_run(tests, order)

  for at, id in order {
    if id >= tests.size { return false }
    if not tests[id].prerequisites.all(needed => order[..at].has(needed)) { return false }
  }

  for id in 0..tests.size {
    if order.count(other => other == id) != 1 { return false }
  }

  true
}

pub fn positions_by_test(order: [TestId]) -> List<Int> {
  proved require order.all_distinct(id => id)
  claim every at, id in order { id < result.size and result[id] == at }

  var position = List.filled(order.size, 0)
  for at, id in order { position[id] = at }
  position
}

fn best_ranked_unmet(test: Test, ranking: [TestId], is_placed: [Bool]) -> TestId? {
  proved require every needed in test.prerequisites {
    needed < is_placed.size and ranking.has(needed)
  }

  claim if result is some(needed) { test.prerequisites.has(needed) and not is_placed[needed] }
  claim if result is none {
    every needed in test.prerequisites { is_placed[needed] }
  }

  unmet = test.prerequisites.filter(needed => not is_placed[needed])
  ranking.first_where(other => unmet.has(other))
}

// Turns a ranking of all the tests into an order that can run, by bringing each prerequisite
// forward to just before the first test that needs it.
pub fn prerequisites_first(tests: [Test], ranking: [TestId]) -> List<TestId> {
  proved require has_known_prerequisites(tests) and has_each_test_once(tests, ranking)
  claim succeeds == can_be_ordered(tests)
  claim if succeeds { can_run(tests, result) }
  claim if fails Cycle { ids } { is_cycle(tests, ids) }
  claim never panics
  claim terminates

  proof once_means_no_gap_or_repeat(tests, ranking)
  var order = List<TestId>(), is_placed = List.filled(tests.size, false)
  for rank, wanted in ranking {
    invariant is_good_start(tests, order) and marks(is_placed, tests, order)

    if is_placed[wanted] { continue }

    // Each test here is waiting for the one after it.
    var waiting: List<TestId> = [wanted]
    while waiting.last() is some(id) {
      invariant is_good_start(tests, order) and marks(is_placed, tests, order)
      invariant every other in ranking[..rank] { is_placed[other] }
      invariant is_chain(tests, waiting) and waiting.all_distinct(other => other)
      invariant every other in waiting { not is_placed[other] }
      invariant if waiting.is_empty() { is_placed[wanted] } else { waiting[0] == wanted }
      decreases (tests.size - order.size, tests.size - waiting.size)

      proof pigeonhole_in_range(waiting, other => other, 0, tests.size)
      proof pigeonhole_in_range(order, other => other, 0, tests.size)
      if best_ranked_unmet(tests[id], ranking, is_placed) is some(needed) {
        if waiting.find(needed) is some(at) {
          proof cycle_prevents_any_order(tests, waiting[at..])
          fail Cycle { ids: waiting[at..] }
        }

        waiting.push(needed)
      } else {
        proof ready_test_extends_start(tests, order, id)
        order.push(id)
        is_placed[id] = true
        _ = waiting.pop()
      }
    }
  }

  proof full_start_can_run(tests, order)
  order
}

// The same, for tests that are known to have no cycle.
pub fn runnable_order(tests: [Test], ranking: [TestId]) -> List<TestId> {
  proved require can_be_ordered(tests) and has_each_test_once(tests, ranking)
  claim can_run(tests, result)
  claim never panics

  prerequisites_first(tests, ranking) catch _ { panic("prerequisites have no cycle") }
}

// The tests in the order that they're listed.
pub fn as_listed(tests: [Test]) -> List<TestId> {
  claim has_each_test_once(tests, result)

  List.filled_by(tests.size, id => TestId(id))
}
