// Reads the factory's tests, which have a row each.
import csv
import ./input { Invalid, on_line, open_table, trim }
import ./suite { Celsius, Test, TestId, TestMinutes, can_be_ordered, has_known_prerequisites }

data TestRow { test: Text, minutes: TestMinutes, celsius: Celsius, after: Text }
TestRow is csv.Csv

fn is_valid_name(name: Str) -> Bool {
  not name.is_empty() and not name.has(';') and not name.chars.any(c => c.is_unsafe_to_print())
}

fn names_in(cell: Str) -> List<Text> {
  cell.split(';').map(part => copy trim(part)).filter(name => not name.is_empty())
}

// A comma between prerequisites spills the row into the extra columns to the right of `after`.
const spill_advice = "prerequisites go in one cell, as in a;b"

data Note { heading: Text, text: Text }

// Returns the row's cells in those columns. Once a spreadsheet has padded the headings to match a
// spill, it shows as a cell with no heading, which is refused.
fn read_notes(reader: csv.Reader) -> List<Note> {
  after = reader.names.find("after") else panic("the row was decoded")
  known = csv.column_names<TestRow>()
  var notes = List<Note>()
  for column in after + 1..reader.names.size {
    (heading, text) = (reader.names[column], trim(reader.row[column]))
    if known.has(heading) or text.is_empty() { continue }
    if heading.is_empty() {
      fail on_line(reader.line, "\"{text}\" is in a column with no heading ({spill_advice})")
    }

    notes.push(Note { heading, text })
  }

  notes
}

// Under a heading, the only sign of a spill is another test's name.
fn refuse_spilled_names(line: Int, own_name: Str, notes: [Note], ids: Map<Text, TestId>) {
  for note in notes {
    name = names_in(note.text).first_where(part => part != own_name and ids.has(part)) else continue
    fail on_line(line, "\"{name}\" in column \"{note.heading}\" names a test ({spill_advice})")
  }
}

pub fn parse(text: Str) -> List<Test> {
  claim if succeeds { can_be_ordered(result) }

  var reader = open_table(text), rows = List<(Int, TestRow, List<Note>)>()
  var ids = Map<Text, TestId>()
  while reader.next() {
    invariant every _, id in ids { id < rows.size }

    var row = reader.decode<TestRow>(csv.RecordOptions { trim_cells: true })
    row.test = trim(row.test)
    notes = read_notes(reader)
    if not is_valid_name(row.test) {
      fail on_line(reader.line, "a test needs a name, with no semicolon or control character")
    }

    if ids.has(row.test) {
      fail on_line(reader.line, "test \"{row.test}\" is listed twice")
    }

    ids[row.test] = rows.size
    rows.push((reader.line, row, notes))
  }

  var tests = List<Test>()
  for (line, row, notes) in rows {
    invariant every test in tests {
      every id in test.prerequisites { id < rows.size }
    }

    refuse_spilled_names(line, row.test, notes, ids)

    var prerequisites = List<TestId>()
    for name in names_in(row.after) {
      id = ids.get(name) else fail on_line(line, "prerequisite \"{name}\" isn't a test")
      prerequisites.push(id)
    }

    tests.push(Test { name: row.test, minutes: row.minutes, celsius: row.celsius, prerequisites })
  }

  if tests.is_empty() { fail Invalid { message: "there are no tests" } }
  refuse_cycle(tests)
  tests
}

fn refuse_cycle(tests: [Test]) {
  proved require has_known_prerequisites(tests)
  claim succeeds == can_be_ordered(tests)

  _ = suite.prerequisites_first(tests, suite.as_listed(tests)) catch cycle {
    names = cycle.ids.map(id => tests[id].name)
    fail Invalid {
      message: "the prerequisites form a cycle: {names.join(" after ")} after {names[0]}",
    }
  }
}
