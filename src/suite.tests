fn needing(prerequisites: [List<TestId>]) -> List<Test> {
  prerequisites.map(ids => Test { name: "t", minutes: 1, celsius: 25, prerequisites: ids })
}

test "an order can't skip, repeat or invent a test, or run one too early" {
  tests = needing([[], [0], []])
  expect is_runnable(tests, [0, 2, 1])
  expect not is_runnable(tests, [0, 1])
  expect not is_runnable(tests, [0, 1, 1])
  expect not is_runnable(tests, [0, 1, 2, 3])
  expect not is_runnable(tests, [1, 0, 2])
}

test "a ranking that can run is left alone" {
  expect prerequisites_first(needing([[], [0], []]), [2, 0, 1]) == [2, 0, 1]
}

test "prerequisites come forward by rank, each with its own" {
  tests = needing([[], [], [1], [0, 2], []])
  expect prerequisites_first(tests, [3, 4, 2, 0, 1]) == [1, 2, 0, 3, 4]
}

test "a cycle is reported without the tests that only lead to it" {
  expect prerequisites_first(needing([[1], [2], [1]]), [0, 1, 2]) fails Cycle { ids: [1, 2] }
  expect prerequisites_first(needing([[0]]), [0]) fails Cycle { ids: [0] }
}
