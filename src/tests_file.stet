// Reads the factory's tests, which have a row each.
import csv
import ./input { Invalid, on_line, open_table, trim }
import ./suite { Celsius, Test, TestId, TestMinutes, can_be_ordered, has_known_prerequisites }

// The columns that are read. Any others are extra.
data Cells { test: Text, minutes: TestMinutes, celsius: Celsius, after: Text }
Cells is csv.Csv

// A cell in an extra column to the right of `after`.
data Note { heading: Text, text: Text }

// A test as it's written. It may name tests that are listed later, so names are looked up last.
data Row { line: Int, cells: Cells, notes: List<Note> }

fn is_valid_name(name: Str) -> Bool {
  not name.is_empty() and not name.has(';') and not name.chars.any(c => c.is_unsafe_to_print())
}

fn names_in(cell: Str) -> List<Text> {
  cell.split(';').map(part => copy trim(part)).filter(name => not name.is_empty())
}

// A comma between prerequisites spills the row into the extra columns to the right of `after`.
const spill_advice = "prerequisites go in one cell, as in a;b"

// Once a spreadsheet has padded the headings to match a spill, it shows as a cell with no heading,
// which is refused.
fn read_notes(reader: csv.Reader) -> List<Note> {
  after = reader.names.find("after") else panic("the row was decoded")
  known = csv.column_names<Cells>()
  var notes = List<Note>()
  for column in after + 1..reader.names.size {
    (heading, text) = (reader.names[column], trim(reader.row[column]))
    if known.has(heading) or text.is_empty() { continue }
    if heading.is_empty() {
      fail on_line(reader.line, "\"{text}\" is in a column with no heading ({spill_advice})")
    }

    notes.push(Note { heading, text })
  }

  notes
}

fn read_row(reader: csv.Reader) -> Row {
  var cells = reader.decode<Cells>(csv.RecordOptions { trim_cells: true })
  cells.test = trim(cells.test)
  notes = read_notes(reader)
  if not is_valid_name(cells.test) {
    fail on_line(reader.line, "a test needs a name, with no semicolon or control character")
  }

  Row { line: reader.line, cells, notes }
}

// Returns the rows, and each one's position by its test's name.
fn read_rows(text: Str) -> (List<Row>, Map<Text, TestId>) {
  claim if succeeds {
    every _, id in result.1 { id < result.0.size }
  }

  var reader = open_table(text), rows = List<Row>(), ids = Map<Text, TestId>()
  while reader.next() {
    row = read_row(reader)
    if ids.has(row.cells.test) {
      fail on_line(row.line, "test \"{row.cells.test}\" is listed twice")
    }

    ids[row.cells.test] = rows.size
    rows.push(row)
  }

  if rows.is_empty() { fail Invalid { message: "there are no tests" } }
  (rows, ids)
}

// Under a heading, the only sign of a spill is another test's name.
fn Row.refuse_spilled_names(self, ids: Map<Text, TestId>) {
  for note in @notes {
    name =
      names_in(note.text).first_where(part => part != @cells.test and ids.has(part)) else continue
    fail on_line(@line, "\"{name}\" in column \"{note.heading}\" names a test ({spill_advice})")
  }
}

fn Row.to_test(self, ids: Map<Text, TestId>) -> Test {
  claim if succeeds {
    every needed in result.prerequisites {
      any _, id in ids { id == needed }
    }
  }

  var prerequisites = List<TestId>()
  for name in names_in(@cells.after) {
    id = ids.get(name) else fail on_line(@line, "prerequisite \"{name}\" isn't a test")
    prerequisites.push(id)
  }

  Test { name: @cells.test, minutes: @cells.minutes, celsius: @cells.celsius, prerequisites }
}

fn refuse_cycle(tests: [Test]) {
  proved require has_known_prerequisites(tests)
  claim succeeds == can_be_ordered(tests)

  _ = suite.prerequisites_first(tests, suite.as_listed(tests)) catch cycle {
    names = cycle.ids.map(id => tests[id].name)
    fail Invalid {
      message: "the prerequisites form a cycle: {names.join(" after ")} after {names[0]}",
    }
  }
}

pub fn parse(text: Str) -> List<Test> {
  claim if succeeds { can_be_ordered(result) }

  (rows, ids) = read_rows(text)
  var tests = List<Test>()
  for row in rows {
    row.refuse_spilled_names(ids)
    tests.push(row.to_test(ids))
  }

  refuse_cycle(tests)
  tests
}
