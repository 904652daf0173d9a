import random
import ./samples { all_orders, random_trial, shuffled }

fn needing(prerequisites: [List<TestId>]) -> List<Test> {
  prerequisites.map(ids => Test { name: "t", minutes: 1, celsius: 25, prerequisites: ids })
}

test "an order can't skip, repeat or invent a test, or run one too early" {
  tests = needing([[], [0], []])
  expect is_runnable(tests, [0, 2, 1])
  expect not is_runnable(tests, [0, 1])
  expect not is_runnable(tests, [0, 1, 1])
  expect not is_runnable(tests, [0, 1, 2, 3])
  expect not is_runnable(tests, [1, 0, 2])
}

test "a ranking that can run is left alone" {
  expect prerequisites_first(needing([[], [0], []]), [2, 0, 1]) == [2, 0, 1]
}

test "prerequisites come forward by rank, each with its own" {
  tests = needing([[], [], [1], [0, 2], []])
  expect prerequisites_first(tests, [3, 4, 2, 0, 1]) == [1, 2, 0, 3, 4]
}

test "a cycle is reported without the tests that only lead to it" {
  expect prerequisites_first(needing([[1], [2], [1]]), [0, 1, 2]) fails Cycle { ids: [1, 2] }
  expect prerequisites_first(needing([[0]]), [0]) fails Cycle { ids: [0] }
}

// The rule in NOTES.md: a test's prerequisites go just before it, the best ranked first.
fn place(tests: [Test], ranking: [TestId], id: TestId, edit order: List<TestId>) {
  if order.has(id) { return }
  for other in ranking {
    if tests[id].prerequisites.has(other) { place(tests, ranking, other, edit order) }
  }

  order.push(id)
}

fn by_the_rule(tests: [Test], ranking: [TestId]) -> List<TestId> {
  var order = List<TestId>()
  for id in ranking { place(tests, ranking, id, edit order) }
  order
}

test "prerequisites come forward by the rule, however they're listed" (seed: u32) {
  var rng = random.new(seed), tests = random_trial(seed, 1 + Int(seed) % 30).tests
  for edit test in tests {
    test.prerequisites.extend(rng.sample(test.prerequisites, min(test.prerequisites.size, 1)))
    rng.shuffle(edit test.prerequisites)
  }

  ranking = shuffled(tests.size, edit rng)
  expect prerequisites_first(tests, ranking) == by_the_rule(tests, ranking)
}

test "any four tests follow the rule, or are refused if no order can run" {
  orders = all_orders(4)
  for links in 0..1 << 12 {
    // Each test has a bit for each of the other three.
    tests = needing(List.filled_by(4, id => {
      steps = [1, 2, 3].filter(step => ((links >> (3 * id + step - 1)) & 1) == 1)
      steps.map(step => TestId((id + step) % 4))
    }))

    // One ranking is enough, since renumbering the tests gives another of these cases.
    ranking: List<TestId> = [2, 0, 3, 1]
    if orders.any(order => is_runnable(tests, order)) {
      expect prerequisites_first(tests, ranking) == by_the_rule(tests, ranking)
    } else {
      expect prerequisites_first(tests, ranking) fails Cycle { .. }
    }
  }
}
