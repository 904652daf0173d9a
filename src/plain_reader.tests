// A plain reader of the two files, written from README.md, for the tests of damaged files. It
// returns none for files that should be refused. It doesn't know quoted cells, extra columns or
// cycles, since one damaged byte can't give a valid file any of those.
import ./samples { has_failed_prerequisite }
import ./suite { Celsius, Test, TestId, TestMinutes }
import ./trial { Drive }

fn read_rows(file: [u8]) -> List<List<Text>>? {
  text = (try file.utf8()).replace("\r\n", "\n")
  if text.has('"') or text.has('\r') { return none }

  var rows = List<List<Text>>()
  for line in text.lines() {
    if not line.is_empty() {
      rows.push(line.split(',').map(cell => copy cell.trim_chars(blanks)))
    }
  }

  if rows.size < 2 or rows.any(row => row.size != rows[0].size) { return none }
  rows
}

const blanks = ascii_set(" \t")

// More is ignored around a word than around a number. This has all that one byte can be.
const word_blanks = ascii_set(" \t\u{b}\u{c}")

fn read_word(cell: Str) -> Text { cell.trim_chars(word_blanks) }

fn read_minutes(cell: Str) -> TestMinutes? {
  (whole, fraction) = cell.trim_prefix("+").cut('.')
  thousandths = (fraction else "").pad_end(3, '0')
  units = try (whole + thousandths).parse_digits(10)
  if thousandths.size > 3 or units == 0 { return none }
  TestMinutes.units(units)
}

pub fn read_tests(file: [u8]) -> List<Test>? {
  rows = try read_rows(file)
  if rows[0].map(cell => read_word(cell)) != ["test", "minutes", "celsius", "after"] { return none }

  names = rows[1..].map(row => read_word(row[0]))
  var tests = List<Test>()
  for row in rows[1..] {
    var prerequisites = List<TestId>()
    for name in row[3].split(';').map(part => read_word(part)) {
      if name != "" { prerequisites.push(try names.find(name)) }
    }

    minutes = try read_minutes(row[1])
    celsius = try Celsius.of(try row[2].to_int())
    tests.push(Test { name: read_word(row[0]), minutes, celsius, prerequisites })
  }

  tests
}

pub fn read_results(file: [u8], tests: [Test]) -> List<Drive>? {
  rows = (try read_rows(file)).map(row => row.map(cell => read_word(cell)))
  headings = rows[0][1..]
  if headings.sorted() != tests.map(test => test.name).sorted() { return none }

  var drives = List<Drive>()
  for row in rows[1..] {
    if row[0] == "" or rows[1..].count(other => other[0] == row[0]) > 1 { return none }

    var drive = Drive { failed: [] }
    for at, heading in headings {
      id = try tests.find_where(test => test.name == heading)
      match row[at + 1].lower_ascii() {
        "pass" => {}
        "fail" => drive.failed.push(id)
        "skip" => drive.skipped.push(id)
        else => return none
      }
    }

    if not drive.skipped.all(id => has_failed_prerequisite(tests, drive, id)) { return none }
    drives.push(drive)
  }

  drives
}
