// The factory's tests, and which orders they may run in.

pub type Minutes = Decimal(3)
pub type TestMinutes = Minutes where it > 0, "has to be more than 0"
pub type Celsius = Int where it >= -273, "is below absolute zero"

// A test's position in the list of tests. An order is a list of these.
pub type TestId = Size

pub data Test {
  name: Text,
  minutes: TestMinutes,
  celsius: Celsius,
  prerequisites: List<TestId> = [],
}

// Each of these tests has to follow the next one, and the last has to follow the first.
pub data Cycle { ids: List<TestId> }

pub spec fn has_each_test_once(tests: [Test], order: [TestId]) -> Bool {
  (every id in order { id < tests.size })
    and (every id in 0..tests.size { order.count(other => other == id) == 1 })
}

pub spec fn follows_prerequisites(tests: [Test], order: [TestId]) -> Bool {
  every at in 0..order.size {
    order[at] < tests.size
      and every needed in tests[order[at]].prerequisites { order[..at].has(needed) }
  }
}

pub fn is_runnable(tests: [Test], order: [TestId]) -> Bool {
  claim result == (has_each_test_once(tests, order) and follows_prerequisites(tests, order))

  for at, id in order {
    if id >= tests.size { return false }
    if not tests[id].prerequisites.all(needed => order[..at].has(needed)) { return false }
  }

  for id in 0..tests.size {
    if order.count(other => other == id) != 1 { return false }
  }

  true
}

// Turns a ranking of all the tests into an order that can run, by bringing each prerequisite
// forward to just before the first test that needs it.
pub fn prerequisites_first(tests: [Test], ranking: [TestId]) -> List<TestId> {
  var order = List<TestId>(), is_placed = List.filled(tests.size, false)
  for wanted in ranking {
    if is_placed[wanted] { continue }

    // Each test here is waiting for the one after it.
    var waiting: List<TestId> = [wanted]
    while waiting.last() is some(id) {
      unmet = tests[id].prerequisites.filter(needed => not is_placed[needed])
      if ranking.first_where(other => unmet.has(other)) is some(needed) {
        if waiting.find(needed) is some(at) { fail Cycle { ids: waiting[at..] } }
        waiting.push(needed)
      } else {
        order.push(id)
        is_placed[id] = true
        _ = waiting.pop()
      }
    }
  }

  order
}
