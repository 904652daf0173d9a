// Reads and saves an order, as a CSV file with the sole heading `test` and one test to a row.
import io
import ./input { Invalid, on_line, open_table, trim }
import ./suite { Test, TestId, can_run }

// Reads an order that the floor runs. A mistake in it is named, and never repaired.
pub fn parse(text: Str, tests: [Test]) -> List<TestId> {
  claim if succeeds { can_run(tests, result) }

  var reader = open_table(text), order = List<TestId>(), lines = List<Int>()
  if reader.names != ["test"] {
    fail Invalid { message: "the only heading has to be \"test\"" }
  }

  while reader.next() {
    invariant order.all_distinct(id => id) and every id in order { id < tests.size }

    name = trim(reader.row[0])
    id = tests.find_where(test => test.name == name)
      else fail on_line(reader.line, "\"{name}\" isn't one of the tests")
    if order.has(id) { fail on_line(reader.line, "test \"{name}\" is listed twice") }
    order.push(id)
    lines.push(reader.line)
  }

  for id, test in tests {
    if not order.has(id) { fail Invalid { message: "test \"{test.name}\" is missing" } }
  }

  for at, id in order {
    if tests[id].prerequisites.first_where(other => not order[..at].has(other)) is some(needed) {
      (name, needed_name) = (tests[id].name, tests[needed].name)
      fail on_line(lines[at], "test \"{name}\" is before its prerequisite \"{needed_name}\"")
    }
  }

  proof suite.full_start_can_run(tests, order)
  order
}

// A name has no line break. csv.Writer isn't used, as it quotes some cells for other programs'
// sake.
fn cell_of(name: Str) -> Text {
  if name.has(',') or name.has('"') { "\"{name.replace("\"", "\"\"")}\"" } else { name }
}

pub fn text_of(tests: [Test], order: [TestId]) -> Text {
  var text = "test\n"
  for id in order { text.add("{cell_of(tests[id].name)}\n") }
  text
}

// A pipe or a device has none, and reading one could wait forever.
fn contents(path: Path) -> List<u8>? {
  if io.stat(path)?.kind == :file { io.read(path) } else { none }
}

// A save's last step, which syncs the folder, can fail after the file has been replaced. Returns
// false if that can't be undone.
fn undo_save(path: Path, before: List<u8>?, saved: [u8]) -> Bool {
  if before == saved or contents(path) != saved { return true }
  if before is some(bytes) {
    io.save(path, bytes)
  } else if io.stat_no_follow(path)?.kind == :file {
    io.remove(path)
  } else {
    return false  // Removing a link would leave the file that was made behind it.
  }

  true
}

// If this fails, the file is as it was, unless the error is marked as `may_be_partly_done`.
pub fn save(path: Path, tests: [Test], order: [TestId]) {
  (text, before) = (text_of(tests, order), contents(path))
  io.save(path, text) catch e {
    is_undone = undo_save(path, before, text) catch _ { false }
    fail io.Error { ..e, may_be_partly_done: not is_undone }
  }
}
