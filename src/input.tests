// Tests that span the tests file and the results, and helpers for the tests of each reader.
import random
import ./results_file
import ./samples { add_skips, random_trial }
import ./suite { Celsius, Test, TestMinutes }
import ./tests_file
import ./trial { Drive }

pub const header = "test,minutes,celsius,after\n"

pub fn two_tests() -> List<Test> { tests_file.parse("{header}a,1,25,\nb,2,25,\n") }

test "a heading can't be repeated, even over the serial numbers or an extra column" {
  expect results_file.parse("a,a,b\nd,pass,pass", two_tests()) fails csv.ParseError {
    kind: :duplicate_column,
    ..,
  }

  expect tests_file.parse(
    "test,minutes,celsius,after,notes,notes\na,1,25,,x,y"
  ) fails csv.ParseError { kind: :duplicate_column, .. }
}

// Writes a cell in any of the ways that mean the same.
fn write_cell(cell: Str, edit rng: random.Rng) -> Text {
  padded = " ".repeat(rng.below(2)) + cell + " ".repeat(rng.below(3))
  needs_quotes = cell.has(',') or cell.has('"') or cell.has('\n')
  if needs_quotes or rng.chance(0.2) { "\"{padded.replace("\"", "\"\"")}\"" } else { padded }
}

// Writes the rows, with each column from `first_moved` on in a random place.
pub fn write_table(rows: [List<Text>], first_moved: Size, edit rng: random.Rng) -> Text {
  var columns = List.filled_by(rows[0].size, column => column)
  rng.shuffle(edit columns[first_moved..])

  var lines = List<Text>()
  for row in rows {
    var cells = List<Text>()
    for column in columns { cells.push(write_cell(row[column], edit rng)) }
    lines.push(cells.join(","))
  }

  mark = if rng.chance(0.3) { "\u{feff}" } else { "" }
  line_end = if rng.chance(0.5) { "\r\n" } else { "\n" }
  "{mark}{lines.join(line_end)}{line_end.repeat(rng.below(3))}"
}

fn write_tests(tests: [Test], edit rng: random.Rng) -> Text {
  var rows: List<List<Text>> = [["test", "minutes", "celsius", "after", "notes"]]
  for test in tests {
    exact = "{test.minutes.units / 1000}.{(test.minutes.units % 1000).zero_pad(3)}"
    minutes = if rng.chance(0.5) { exact } else { exact.without_trailing_zeros() }
    after = test.prerequisites.map(id => tests[id].name).join([";", " ; "][rng.below(2)])
    rows.push([test.name, minutes, "{test.celsius}", after, ["", "7", "a,\nb"][rng.below(3)]])
  }

  write_table(rows, 0, edit rng)
}

fn write_results(tests: [Test], drives: [Drive], edit rng: random.Rng) -> Text {
  var rows: List<List<Text>> = [["serial"] + tests.map(test => test.name)]
  for at, drive in drives {
    var row: List<Text> = ["{at}"]
    for id in 0..tests.size {
      words = if drive.failed.has(id) {
        ["fail", "Fail", "FAIL"]
      } else if drive.skipped.has(id) {
        ["skip", "Skip", "SKIP"]
      } else {
        ["pass", "Pass", "PASS"]
      }

      row.push(words[rng.below(3)])
    }

    rows.push(row)
  }

  write_table(rows, 1, edit rng)
}

// Some differ only in case or by a suffix, and some look like a heading or a result.
pub const awkward_names: List<Text> = [
  "a",
  "A",
  "a b",
  "ab",
  "a,b",
  `3.5" seek`,
  "pass",
  "fail",
  "skip",
  "test",
  "after",
  "1",
  "01",
  "温度",
]

test "drawn files are read as they were written" (seed: u32) {
  var rng = random.new(seed), trial = random_trial(seed, 1 + Int(seed) % 25)
  names = rng.sample(awkward_names, awkward_names.size)
  for id, edit test in trial.tests {
    if names.get(id) is some(name) { test.name = name }
    test.minutes = TestMinutes.units(rng.between(1, Int(10).pow(rng.between(0, 18))))
    test.celsius = Celsius(rng.between(-273, 300))
  }

  add_skips(edit trial, edit rng)
  expect tests_file.parse(write_tests(trial.tests, edit rng)) == trial.tests

  drives = results_file.parse(write_results(trial.tests, trial.drives, edit rng), trial.tests)
  expect drives.map(drive => (drive.failed.sorted(), drive.skipped.sorted()))
    == trial.drives.map(drive => (drive.failed.sorted(), drive.skipped.sorted()))
}

// Spaces of many widths, and marks that come along unseen when text is pasted or files are joined.
const unseen: Str = " \t\u{b}\u{a0}\u{ad}\u{2003}\u{200b}\u{200e}\u{202f}\u{2060}\u{3000}\u{feff}"

test "what can't be seen around a word never changes what the files say" {
  pad = "{each(unseen.char_list())}"
  (left, right) = each((pad, ""), ("", pad), (" {pad} ", " {pad}{pad} "))

  // The brackets mark where the padding goes. Each file has to be read as it is with none.
  (tests_text, results_text) = each(
    ("[a],1,25,\nb,2,25,[a];[]", "[drive],a,[b]\n[d],[pass],[fail]"),
    ("a,1,25,[b]\nb,2,25,[]", "drive,[a],b\nd,fail,pass\n[e],pass,pass"),
    ("a,1,25,\nb,2,25,a", "drive,a,b\nd,fail,[skip]"),
    ("a,1,25,\n[a],2,25,", "drive,a,[a]\nd,pass,fail"),
    ("[],1,25,", "drive,[]\nd,pass"),
    ("a,1,25,", "drive,a\nd,fail\n[d],fail"),
    ("a,1,25,", "drive,a\n[],fail"),
  )
  files = ["test,[minutes],celsius,[after]\n{tests_text}", results_text]
  plain = files.map(file => file.replace("[", "").replace("]", ""))
  found = files.map(file => file.replace("[", left).replace("]", right))
  expect read_or_refuse(found[0], found[1]) == read_or_refuse(plain[0], plain[1])
}

type Outcome = accepted(List<Test>, List<Drive>) | refused(Text)

fn read_or_refuse(tests_text: Str, results_text: Str) -> Outcome {
  tests = tests_file.parse(tests_text) catch e { return :refused("{e}") }
  drives = results_file.parse(results_text, tests) catch e { return :refused("{e}") }
  :accepted(tests, drives)
}

test "two stray quotes never lose a row, wherever they are and however the lines end" {
  (line_end, is_in_tests) = (each("\n", "\r\n", "\r"), each(true, false))
  files = [
    "notes,test,minutes,celsius,after,owner\nx,a,1,25,,y{line_end}x,b,2,25,a,y\n",
    "drive,a,b\nd1,fail,pass{line_end}d2,pass,fail{line_end}d3,pass,pass\n",
  ]
  written = files.map(file => file.replace(line_end, "\n"))
  expected = read_or_refuse(written[0], written[1])
  expect expected is :accepted(_, _)

  text = if is_in_tests { files[0] } else { files[1] }
  for start in 0..=text.size {
    for end in start..=text.size {
      quoted = "{text[..start]}\"{text[start..end]}\"{text[end..]}"
      found = if is_in_tests {
        read_or_refuse(quoted, written[1])
      } else {
        read_or_refuse(written[0], quoted)
      }

      if found is not :refused(_) { expect (quoted, found) == (quoted, expected) }
    }
  }
}
