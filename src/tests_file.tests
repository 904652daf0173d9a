import random
import ./input { awkward_names, header, two_tests, write_table }
import ./samples { random_trial, shuffled }

test "tests are read, and may name prerequisites that are listed later" {
  expect parse("{header}cold seek, 2.5 ,-5,servo; spin\nservo,40,25,spin\nspin,0.001,25,") == [
    Test { name: "cold seek", minutes: 2.5, celsius: -5, prerequisites: [1, 2] },
    Test { name: "servo", minutes: 40, celsius: 25, prerequisites: [2] },
    Test { name: "spin", minutes: 0.001, celsius: 25 },
  ]
}

test "a mistake in the tests is refused with its reason" {
  (rows, message) = each(
    ("", "there are no tests"),
    ("a,1,25,\na,2,25,", `line 3: test "a" is listed twice`),
    ("a,1,25,b", `line 2: prerequisite "b" isn't a test`),
    (" ,1,25,", "line 2: a test needs a name, with no semicolon or control character"),
    ("a;b,1,25,", "line 2: a test needs a name, with no semicolon or control character"),
    ("\"a\nb\",1,25,", "line 2: a test needs a name, with no semicolon or control character"),
    ("a,1,25,a", "the prerequisites form a cycle: a after a"),
    ("a,1,25,b\nb,1,25,c\nc,1,25,b", "the prerequisites form a cycle: b after c after b"),
  )
  expect parse("{header}{rows}") fails Invalid { message }
}

test "a number that's out of range or would be rounded is refused" {
  cells = each("0,25", "-1,25", "1.0005,25", ",25", "soon,25", "1,-274", "1,25.5", "1,", "1e30,25")
  expect parse("{header}a,{cells},") fails csv.RecordError { line: 2, .. }
}

test "a misspelled heading doesn't drop the prerequisites" {
  expect parse("test,minutes,celsius,aftr\na,1,25,") fails csv.RecordError { .. }
}

// A spreadsheet pads every row to the widest one, including the headings.
test "a prerequisite in the cell beside its list is refused, and not dropped" {
  text = "test,minutes,celsius,after,\na,1,25,,\nb,5,25,,\nc,2,25,a,b\n"
  message = `line 4: "b" is in a column with no heading (prerequisites go in one cell, as in a;b)`
  expect parse(text) fails Invalid { message }
}

test "row numbers with no heading are ignored" {
  expect parse(",{header}0,a,1,25,\n1,b,2,25,\n") == two_tests()
}

// Pads the rows to one width with empty cells, as a spreadsheet does.
fn padded(take rows: List<List<Text>>, spare_columns: Size) -> List<List<Text>> {
  width = (rows.map(row => row.size).max() else 0) + spare_columns
  for edit row in rows { row.grow_to(width, "") }
  rows
}

test "however prerequisites are separated, they're all read or the file is refused" (seed: u32) {
  var rng = random.new(seed), columns = [0, 1, 2, 3]
  rng.shuffle(edit columns)
  tests = random_trial(seed, 8).tests
  separator = each(";", ",", ", ", ";,", " ", "/")

  var lines: List<List<Text>> = [["test", "minutes", "celsius", "after"]]
  for test in tests {
    after = test.prerequisites.map(id => tests[id].name).join(separator)
    lines.push([test.name, "{test.minutes}", "{test.celsius}", after])
  }

  // Each comma starts another cell, and pushes the rest of its row along.
  spilled = lines.map(line => columns.flat_map(at => line[at].split(',').map(cell => copy cell)))
  var rows = padded(spilled, rng.below(2))
  if each(false, true) {
    for column in 4..rows[0].size { rows[0][column] = "notes {column}" }
  }

  found = parse(write_table(rows, 4, edit rng)) catch _ {
    expect separator != ";" and tests.any(test => test.prerequisites.size > 1)
    return
  }

  expect found == tests
}

test "a note is refused just if it follows after, and a part of it is another test's name" (
  seed: u32,
) {
  advice = "prerequisites go in one cell, as in a;b"
  var rng = random.new(seed)
  names = rng.sample(awkward_names, 3)
  tests = names.map(name => Test { name, minutes: 1, celsius: 25 })
  headings: List<Text> = ["test", "minutes", "celsius", "after", "notes", "owner"]
  columns = shuffled(6, edit rng).map(at => headings[at])
  is_to_the_right = columns.find("after").map(after => columns[after..].has("notes")) else false

  for word in awkward_names {
    for noted in 0..3 {
      note = ["{word}", "slow; {word}", "\u{a0}{word}\u{200b};;x"][rng.below(3)]
      var rows: List<List<Text>> = [columns]
      for at, name in names {
        cells: List<Text> = [name, "1", "25", "", if at == noted { note } else { "" }, "see {word}"]
        rows.push(columns.map(heading => cells[headings.find(heading) else panic("it's listed")]))
      }

      text = write_table(rows, 6, edit rng)
      if is_to_the_right and names.has(word) and word != names[noted] {
        expect parse(text) fails Invalid {
          message: "line {noted + 2}: \"{word}\" in column \"notes\" names a test ({advice})",
        }
      } else {
        expect parse(text) == tests
      }
    }
  }
}
