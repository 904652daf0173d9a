// Why the exact search's order can run.
part of exact_search

spec fn is_searchable(trial: Trial) -> Bool { trial.is_valid() and trial.tests.size <= max_tests }

spec fn is_set(set: Int) -> Bool { 0 <= set < 1 << max_tests }

spec fn has_test(set: Int, id: Int) -> Bool {
  is_set(set) and 0 <= id < max_tests and (set & (1 << id)) != 0
}

spec fn with_test(set: Int, id: Int) -> Int {
  claim if is_set(set) { is_set(result) }

  if is_set(set) and 0 <= id < max_tests { set | (1 << id) } else { set }
}

spec fn is_subset(part: Int, whole: Int) -> Bool {
  is_set(part) and is_set(whole) and (part & ~whole) == 0
}

pub spec fn bits_of(ids: [TestId]) -> Int {
  claim is_set(result)

  last = ids.last() else return 0
  with_test(bits_of(ids[..ids.size - 1]), last)
}

// Whether the test can go next after the set `done`.
pub spec fn is_open(tests: [Test], done: Int, id: Int) -> Bool {
  0 <= id < tests.size
    and not has_test(done, id)
    and is_subset(bits_of(tests[id].prerequisites), done)
}

spec fn Solver.is_set_up(self) -> Bool {
  is_searchable(@trial)
    and @prerequisites.size == @trial.tests.size
    and every id, test in @trial.tests { @prerequisites[id] == bits_of(test.prerequisites) }
}

proof fn adding_a_test(set: Int, id: Int, other: Int) {
  require is_set(set), 0 <= id < max_tests, is_set(other)
  claim is_subset(with_test(set, id), other)
    == (is_subset(set, other) and has_test(other, id)) by bits
  claim every each in 0..20 {
    has_test(with_test(set, id), each) == (has_test(set, each) or each == id)
  } by bits

  claim every count in 0..=20 {
    if id < count and set < 1 << count { with_test(set, id) < 1 << count }
  } by bits
}

proof fn bits_are_members(ids: [TestId], count: Int, other: Int) {
  require 0 <= count <= max_tests, is_set(other), every id in ids { id < count }
  claim bits_of(ids) < 1 << count
  claim every id in 0..max_tests { has_test(bits_of(ids), id) == ids.has(id) }
  claim is_subset(bits_of(ids), other) == every id in ids { has_test(other, id) }

  if ids.last() is some(last) {
    bits_are_members(ids[..ids.size - 1], count, other)
    adding_a_test(bits_of(ids[..ids.size - 1]), last, other)
  }
}

proof fn full_set_has_every_test(set: Int, count: Int) {
  require 0 <= count <= max_tests, is_set(set), set < 1 << count
  claim (set == (1 << count) - 1) == every id in 0..20 { id >= count or has_test(set, id) } by bits
}

proof fn full_set_means_full_order(tests: [Test], order: [TestId]) {
  require tests.size <= max_tests, is_good_start(tests, order)
  claim bits_of(order) < 1 << tests.size
  claim (bits_of(order) == (1 << tests.size) - 1) == (order.size == tests.size)

  bits_are_members(order, tests.size, 0)
  full_set_has_every_test(bits_of(order), tests.size)
  suite.full_start_has_every_test(tests, order)
}

pub proof fn open_means_ready(tests: [Test], order: [TestId], id: TestId) {
  require tests.size <= max_tests,
    can_be_ordered(tests),
    is_good_start(tests, order),
    id < tests.size
  claim is_open(tests, bits_of(order), id) == is_ready(tests, order, id)

  prove suite.has_known_prerequisites(tests)

  bits_are_members(order, tests.size, 0)
  bits_are_members(tests[id].prerequisites, tests.size, bits_of(order))
}

// In any order that can run, the first test that isn't done has all of its prerequisites done.
proof fn some_test_is_open(tests: [Test], done: Int) {
  require tests.size <= max_tests, can_be_ordered(tests), 0 <= done < (1 << tests.size) - 1
  claim any id in 0..tests.size { is_open(tests, done, id) }

  full_set_has_every_test(done, tests.size)
  prove every order: List<TestId> {
    if can_run(tests, order) {
      any id in 0..tests.size { is_open(tests, done, id) }
    }
  } by {
    if order.find_where(id => not has_test(done, id)) is some(at) {
      bits_are_members(tests[order[at]].prerequisites, tests.size, done)
      prove is_open(tests, done, order[at])
    }
  }
}
