// Reads the trial's results, which have a row for each drive and a column for each test.
import csv
import ./input { Invalid, on_line, trim, trim_headings }
import ./suite { Test, TestId, can_be_ordered }
import ./trial { Drive }

// Two stray quotes would make one cell of all the rows between them. A line break at the edge of a
// cell is only padding, unless there's a comma to show that the rest could be a row.
fn spans_lines(cell: Str) -> Bool {
  text = if cell.has(',') { cell } else { trim(cell) }
  text.has('\n') or text.has('\r')
}

// The headings are checked before they're trimmed, which could take off a line break.
fn open_results(text: Str) -> csv.Reader {
  var reader = csv.named_reader(text, ',')
  if reader.names.any(heading => spans_lines(heading)) {
    fail on_line(reader.line, "a heading can't span lines")
  }

  trim_headings(edit reader)
  reader
}

// The first column has each drive's serial number, under any heading but a test's name.
pub fn parse(text: Str, tests: [Test]) -> List<Drive> {
  proved require can_be_ordered(tests)
  claim if succeeds {
    every drive in result {
      drive.has_harmless_skips(tests) and every id in drive.failed { id < tests.size }
    }
  }

  var reader = open_results(text)
  if reader.names.is_empty() { fail Invalid { message: "there are no drives" } }
  columns = tests_by_column(reader.names[1..], tests)
  order = suite.runnable_order(tests, suite.as_listed(tests))

  var drives = List<Drive>(), serials = Set<Text>()
  while reader.next() {
    serial = trim(reader.row[0])
    if serial.is_empty() { fail on_line(reader.line, "a drive needs a serial number") }
    if spans_lines(reader.row[0]) {
      fail on_line(reader.line, "a serial number can't span lines")
    }

    if not serials.add(serial) {
      fail on_line(reader.line, "drive \"{serial}\" is listed twice")
    }

    drive = read_drive(reader, columns, tests)

    // Some order would run this test on the drive, and its result there would be a guess.
    if drive.unexplained_skip(tests, order) is some(id) {
      reason = "the drive failed no test that it needs"
      fail on_line(reader.line, "\"{tests[id].name}\" is skipped, but {reason}")
    }

    drives.push(drive)
  }

  if drives.is_empty() { fail Invalid { message: "there are no drives" } }
  drives
}

fn read_drive(reader: csv.Reader, columns: [TestId], tests: [Test]) -> Drive {
  claim if succeeds {
    (every id in result.failed { columns.has(id) })
      and every id in result.skipped { columns.has(id) }
  }

  var drive = Drive { failed: [] }
  for column, id in columns {
    cell = trim(reader.row[column + 1])
    if cell.equals_no_case_ascii("pass") { continue }
    if cell.equals_no_case_ascii("fail") {
      drive.failed.push(id)
    } else if cell.equals_no_case_ascii("skip") {
      drive.skipped.push(id)
    } else {
      fail on_line(reader.line, "\"{tests[id].name}\" has to be pass, fail or skip, not \"{cell}\"")
    }
  }

  drive
}

fn tests_by_column(headings: [Text], tests: [Test]) -> List<TestId> {
  claim if succeeds {
    every id in result { id < tests.size }
  }

  if tests.first_where(test => not headings.has(test.name)) is some(missing) {
    fail Invalid { message: "there's no column for \"{missing.name}\" after the serial numbers" }
  }

  var columns = List<TestId>()
  for heading in headings {
    id = tests.find_where(test => test.name == heading)
      else fail Invalid { message: "column \"{heading}\" isn't one of the tests" }
    columns.push(id)
  }

  columns
}
