import csv
import random
import system { FakeDisk }
import ./input { awkward_names, header, two_tests, write_table }
import ./samples { all_orders, at_room, random_trial }
import ./tests_file

test "a mistake in an order is refused, and its test is named" {
  tests = tests_file.parse("{header}a,1,25,\nb,2,25,a\n")
  (text, message) = each(
    ("test\na\nb\nc", `line 4: "c" isn't one of the tests`),
    ("test\nA\nb", `line 2: "A" isn't one of the tests`),
    ("test\na\n \nb", `line 3: "" isn't one of the tests`),
    ("test\na\nb\na\u{a0}", `line 4: test "a" is listed twice`),
    ("test\na", `test "b" is missing`),
    ("test\nb", `test "a" is missing`),
    ("test\n", `test "a" is missing`),
    ("test\n\nb\na", `line 3: test "b" is before its prerequisite "a"`),
  )
  expect parse(text, tests) fails Invalid { message }
}

test "an order has the sole heading test, and one test to a row" {
  for text in ["", "a\nb", "Test\na\nb", "test,notes\na,\nb,", "test,\na,\nb,", ",test\n1,a\n2,b"] {
    expect parse(text, two_tests()) fails Invalid { message: `the only heading has to be "test"` }
  }

  expect parse("test\na,b", two_tests()) fails csv.ParseError { .. }
}

test "an order is read as it's written, in any style, just if it can run" (seed: u32) {
  var rng = random.new(seed), tests = random_trial(seed, 4).tests
  for id, name in rng.sample(awkward_names, 4) { tests[id].name = name }

  for order in all_orders(4) {
    var rows: List<List<Text>> = [["test"]]
    for id in order { rows.push([tests[id].name]) }
    text = write_table(rows, 0, edit rng)
    if suite.is_runnable(tests, order) {
      expect parse(text, tests) == order
    } else {
      expect parse(text, tests) fails Invalid { .. }
    }
  }
}

fn named(names: [Text]) -> List<Test> { names.map(name => Test { ..at_room(1), name }) }

test "each row ends in LF, and has quotes only if it needs them" {
  tests = named(["a b", "a,b", `3.5" seek`, "=1+1", "#1", "-x", `\.`, "it's", "温度"])
  expect text_of(tests, [1, 0, 2, 3, 4, 5, 6, 7, 8])
    == "test\n\"a,b\"\na b\n\"3.5\"\" seek\"\n=1+1\n#1\n-x\n\\.\nit's\n温度\n"
}

// Returns how many of the names a tests file can have.
fn check_round_trip(names: [Text]) -> Int {
  var accepted = 0
  for name in names {
    cell = "\"{name.replace("\"", "\"\"")}\""
    tests = tests_file.parse("test,minutes,celsius,after\n{cell},1,25,\ntest 2,1,25,") catch _ {
      continue
    }

    for order in all_orders(2) {
      expect (name, parse(text_of(tests, order), tests)) == (name, order)
    }

    accepted += 1
  }

  accepted
}

test "a saved order is read back, whatever the names" (names: List<Text>) {
  _ = check_round_trip(names)
}

test "a saved order is read back, whichever awkward pieces make up a name" {
  pieces = ["", "test", ",", "\"", "'", " ", "\t", "=", "#", "\\", "\u{a0}", "\u{feff}", "\u{200b}"]
  first = each(pieces)
  expect check_round_trip(pieces.flat_map(second => pieces.map(third => first + second + third)))
    > 0
}

test "wherever the disk fails once, a save that fails leaves the file as it was"
    with Fs, Disk, FileInfo, FileControl = FakeDisk.new() {
  before = each(none, some("test\nb\na\n"), some("test\na\nb\n"))
  if before is some(text) { Fs.files["order.csv"] = text.bytes }
  Fs.failing_changes = [each(0..10)]

  var expected: Str? = "test\na\nb\n"
  save("order.csv", named(["a", "b"]), [0, 1]) catch e {
    expect not e.may_be_partly_done
    expected = before
  }

  expect Fs.files.get("order.csv")?.utf8() == expected
}

test "if the disk stops syncing for good, the file is whole, and the error says if it changed"
    with Fs, Disk, FileInfo, FileControl = FakeDisk.new() {
  (good_syncs, is_replaced) = each((0, false), (1, true))
  Fs.files["order.csv"] = "test\nb\na\n".bytes
  Fs.syncs_before_failure = good_syncs

  expect save("order.csv", named(["a", "b"]), [0, 1]) fails io.Error {
    may_be_partly_done: is_replaced,
    ..,
  }

  expect io.read_text("order.csv") == if is_replaced { "test\na\nb\n" } else { "test\nb\na\n" }
}
