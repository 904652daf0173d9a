import system { FakeDisk }
import ./input
import ./samples { at_room }

fn named(names: [Text]) -> List<Test> { names.map(name => Test { ..at_room(1), name }) }

test "each row ends in LF, and has quotes only if it needs them" {
  tests = named(["a b", "a,b", `3.5" seek`, "=1+1", "#1", "-x", `\.`, "it's", "温度"])
  expect text_of(tests, [1, 0, 2, 3, 4, 5, 6, 7, 8])
    == "test\n\"a,b\"\na b\n\"3.5\"\" seek\"\n=1+1\n#1\n-x\n\\.\nit's\n温度\n"
}

// Returns how many of the names a tests file can have.
fn check_round_trip(names: [Text]) -> Int {
  var accepted = 0
  for name in names {
    cell = "\"{name.replace("\"", "\"\"")}\""
    tests = input.parse_tests("test,minutes,celsius,after\n{cell},1,25,\ntest 2,1,25,") catch _ {
      continue
    }

    for order in samples.all_orders(2) {
      expect (name, input.parse_order(text_of(tests, order), tests)) == (name, order)
    }

    accepted += 1
  }

  accepted
}

test "a saved order is read back, whatever the names" (names: List<Text>) {
  _ = check_round_trip(names)
}

test "a saved order is read back, whichever awkward pieces make up a name" {
  pieces = ["", "test", ",", "\"", "'", " ", "\t", "=", "#", "\\", "\u{a0}", "\u{feff}", "\u{200b}"]
  first = each(pieces)
  expect check_round_trip(pieces.flat_map(second => pieces.map(third => first + second + third)))
    > 0
}

test "wherever the disk fails once, a save that fails leaves the file as it was"
    with Fs, Disk, FileInfo, FileControl = FakeDisk.new() {
  before = each(none, some("test\nb\na\n"), some("test\na\nb\n"))
  if before is some(text) { Fs.files["order.csv"] = text.bytes }
  Fs.failing_changes = [each(0..10)]

  var expected: Str? = "test\na\nb\n"
  save("order.csv", named(["a", "b"]), [0, 1]) catch e {
    expect not e.may_be_partly_done
    expected = before
  }

  expect Fs.files.get("order.csv")?.utf8() == expected
}

test "if the disk stops syncing for good, the file is whole, and the error says if it changed"
    with Fs, Disk, FileInfo, FileControl = FakeDisk.new() {
  (good_syncs, is_replaced) = each((0, false), (1, true))
  Fs.files["order.csv"] = "test\nb\na\n".bytes
  Fs.syncs_before_failure = good_syncs

  expect save("order.csv", named(["a", "b"]), [0, 1]) fails io.Error {
    may_be_partly_done: is_replaced,
    ..,
  }

  expect io.read_text("order.csv") == if is_replaced { "test\na\nb\n" } else { "test\nb\na\n" }
}
