// Why an order can still run once a test is put first with all that it needs.
part of limited_search

// Whether everything that this test needs leads, if it does.
spec fn brings_needs(tests: [Test], leads: [Bool], id: Int) -> Bool {
  0 <= id < tests.size
    and leads.size == tests.size
    and if leads[id] {
      every needed in tests[id].prerequisites { needed < leads.size and leads[needed] }
    }
}

spec fn tests_marked(order: [TestId], leads: [Bool], wanted: Bool) -> [TestId] {
  order.filter(id => leads.get(id) == wanted)
}

// The leading tests, and then the others among the first `count`, make a good start.
proof fn leaders_can_go_first(tests: [Test], order: [TestId], leads: [Bool], count: Int) {
  require is_good_start(tests, order), 0 <= count <= order.size, tests.size <= Size.max_items()
  require every id in order { brings_needs(tests, leads, id) }
  claim is_good_start(
    tests,
    tests_marked(order, leads, true) + tests_marked(order[..count], leads, false),
  )

  if count == 0 { return }

  leaders_can_go_first(tests, order, leads, count - 1)
  (done, id) = (
    tests_marked(order, leads, true) + tests_marked(order[..count - 1], leads, false),
    order[count - 1],
  )
  if not leads[id] {
    suite.ready_test_extends_start(tests, done, id)  // All that it needs is already placed.
  }
}
