// Reads the CSV files. Anything that's missing or unclear is refused, since a guess could let a bad
// drive through.
import csv
import unicode
import ./suite { Celsius, Test, TestId, TestMinutes, can_be_ordered, has_known_prerequisites }
import ./trial { Drive }

pub data Invalid { message: Text }

pub Invalid is Shown {
  fn text(self) -> Text { @message }
}

data TestRow { test: Text, minutes: TestMinutes, celsius: Celsius, after: Text }
TestRow is csv.Csv

pub fn on_line(line: Int, message: Str) -> Invalid { Invalid { message: "line {line}: {message}" } }

// Pasted text can bring no-break spaces and invisible marks with it, which would hide a repeat.
pub fn trim(cell: Str) -> Str {
  unicode.trim_where(cell, c => c.is_space() or unicode.is_default_ignorable(c))
}

pub fn open_table(text: Str) -> csv.Reader {
  var reader = csv.named_reader(text, ',')
  reader.rename_columns(name => trim(name))
  reader
}

fn is_valid_name(name: Str) -> Bool {
  not name.is_empty() and not name.has(';') and not name.chars.any(c => c.is_unsafe_to_print())
}

fn names_in(cell: Str) -> List<Text> {
  cell.split(';').map(part => copy trim(part)).filter(name => not name.is_empty())
}

// A comma between prerequisites spills the row into the extra columns to the right of `after`.
const spill_advice = "prerequisites go in one cell, as in a;b"

data Note { heading: Text, text: Text }

// Returns the row's cells in those columns. Once a spreadsheet has padded the headings to match a
// spill, it shows as a cell with no heading, which is refused.
fn read_notes(reader: csv.Reader) -> List<Note> {
  after = reader.names.find("after") else panic("the row was decoded")
  known = csv.column_names<TestRow>()
  var notes = List<Note>()
  for column in after + 1..reader.names.size {
    (heading, text) = (reader.names[column], trim(reader.row[column]))
    if known.has(heading) or text.is_empty() { continue }
    if heading.is_empty() {
      fail on_line(reader.line, "\"{text}\" is in a column with no heading ({spill_advice})")
    }

    notes.push(Note { heading, text })
  }

  notes
}

// Under a heading, the only sign of a spill is another test's name.
fn refuse_spilled_names(line: Int, own_name: Str, notes: [Note], ids: Map<Text, TestId>) {
  for note in notes {
    name = names_in(note.text).first_where(part => part != own_name and ids.has(part)) else continue
    fail on_line(line, "\"{name}\" in column \"{note.heading}\" names a test ({spill_advice})")
  }
}

pub fn parse_tests(text: Str) -> List<Test> {
  claim if succeeds { can_be_ordered(result) }

  var reader = open_table(text), rows = List<(Int, TestRow, List<Note>)>()
  var ids = Map<Text, TestId>()
  while reader.next() {
    invariant every _, id in ids { id < rows.size }

    var row = reader.decode<TestRow>(csv.RecordOptions { trim_cells: true })
    row.test = trim(row.test)
    notes = read_notes(reader)
    if not is_valid_name(row.test) {
      fail on_line(reader.line, "a test needs a name, with no semicolon or control character")
    }

    if ids.has(row.test) {
      fail on_line(reader.line, "test \"{row.test}\" is listed twice")
    }

    ids[row.test] = rows.size
    rows.push((reader.line, row, notes))
  }

  var tests = List<Test>()
  for (line, row, notes) in rows {
    invariant every test in tests {
      every id in test.prerequisites { id < rows.size }
    }

    refuse_spilled_names(line, row.test, notes, ids)

    var prerequisites = List<TestId>()
    for name in names_in(row.after) {
      id = ids.get(name) else fail on_line(line, "prerequisite \"{name}\" isn't a test")
      prerequisites.push(id)
    }

    tests.push(Test { name: row.test, minutes: row.minutes, celsius: row.celsius, prerequisites })
  }

  if tests.is_empty() { fail Invalid { message: "there are no tests" } }
  refuse_cycle(tests)
  tests
}

fn refuse_cycle(tests: [Test]) {
  proved require has_known_prerequisites(tests)
  claim succeeds == can_be_ordered(tests)

  _ = suite.prerequisites_first(tests, suite.as_listed(tests)) catch cycle {
    names = cycle.ids.map(id => tests[id].name)
    fail Invalid {
      message: "the prerequisites form a cycle: {names.join(" after ")} after {names[0]}",
    }
  }
}

// Two stray quotes would make one cell of all the rows between them. A line break at the edge of a
// cell is only padding, unless there's a comma to show that the rest could be a row.
fn spans_lines(cell: Str) -> Bool {
  text = if cell.has(',') { cell } else { trim(cell) }
  text.has('\n') or text.has('\r')
}

// The first column has each drive's serial number, under any heading but a test's name.
pub fn parse_results(text: Str, tests: [Test]) -> List<Drive> {
  proved require can_be_ordered(tests)
  claim if succeeds {
    every drive in result {
      drive.has_harmless_skips(tests) and every id in drive.failed { id < tests.size }
    }
  }

  untrimmed = csv.named_reader(text, ',')
  if untrimmed.names.any(heading => spans_lines(heading)) {
    fail on_line(untrimmed.line, "a heading can't span lines")
  }

  var reader = open_table(text)
  if reader.names.is_empty() { fail Invalid { message: "there are no drives" } }
  columns = tests_by_column(reader.names[1..], tests)
  order = suite.runnable_order(tests, suite.as_listed(tests))

  var drives = List<Drive>(), serials = Set<Text>()
  while reader.next() {
    serial = trim(reader.row[0])
    if serial.is_empty() { fail on_line(reader.line, "a drive needs a serial number") }
    if spans_lines(reader.row[0]) {
      fail on_line(reader.line, "a serial number can't span lines")
    }

    if not serials.add(serial) {
      fail on_line(reader.line, "drive \"{serial}\" is listed twice")
    }

    drive = read_drive(reader, columns, tests)

    // Some order would run this test on the drive, and its result there would be a guess.
    if drive.unexplained_skip(tests, order) is some(id) {
      reason = "the drive failed no test that it needs"
      fail on_line(reader.line, "\"{tests[id].name}\" is skipped, but {reason}")
    }

    drives.push(drive)
  }

  if drives.is_empty() { fail Invalid { message: "there are no drives" } }
  drives
}

fn read_drive(reader: csv.Reader, columns: [TestId], tests: [Test]) -> Drive {
  claim if succeeds {
    (every id in result.failed { columns.has(id) })
      and every id in result.skipped { columns.has(id) }
  }

  var drive = Drive { failed: [] }
  for column, id in columns {
    cell = trim(reader.row[column + 1])
    if cell.equals_no_case_ascii("pass") { continue }
    if cell.equals_no_case_ascii("fail") {
      drive.failed.push(id)
    } else if cell.equals_no_case_ascii("skip") {
      drive.skipped.push(id)
    } else {
      fail on_line(reader.line, "\"{tests[id].name}\" has to be pass, fail or skip, not \"{cell}\"")
    }
  }

  drive
}

fn tests_by_column(headings: [Text], tests: [Test]) -> List<TestId> {
  claim if succeeds {
    every id in result { id < tests.size }
  }

  if tests.first_where(test => not headings.has(test.name)) is some(missing) {
    fail Invalid { message: "there's no column for \"{missing.name}\" after the serial numbers" }
  }

  var columns = List<TestId>()
  for heading in headings {
    id = tests.find_where(test => test.name == heading)
      else fail Invalid { message: "column \"{heading}\" isn't one of the tests" }
    columns.push(id)
  }

  columns
}
