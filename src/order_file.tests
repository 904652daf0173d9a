import ./input
import ./samples { at_room }

fn named(names: [Text]) -> List<Test> { names.map(name => Test { ..at_room(1), name }) }

test "each row ends in LF, and has quotes only if it needs them" {
  tests = named(["a b", "a,b", `3.5" seek`, "=1+1", "#1", "-x", `\.`, "it's", "温度"])
  expect text_of(tests, [1, 0, 2, 3, 4, 5, 6, 7, 8])
    == "test\n\"a,b\"\na b\n\"3.5\"\" seek\"\n=1+1\n#1\n-x\n\\.\nit's\n温度\n"
}

// Returns how many of the names a tests file can have.
fn check_round_trip(names: [Text]) -> Int {
  var accepted = 0
  for name in names {
    cell = "\"{name.replace("\"", "\"\"")}\""
    tests = input.parse_tests("test,minutes,celsius,after\n{cell},1,25,\ntest 2,1,25,") catch _ {
      continue
    }

    for order in samples.all_orders(2) {
      expect (name, input.parse_order(text_of(tests, order), tests)) == (name, order)
    }

    accepted += 1
  }

  accepted
}

test "a saved order is read back, whatever the names" (names: List<Text>) {
  _ = check_round_trip(names)
}

test "a saved order is read back, whichever awkward pieces make up a name" {
  pieces = ["", "test", ",", "\"", "'", " ", "\t", "=", "#", "\\", "\u{a0}", "\u{feff}", "\u{200b}"]
  first = each(pieces)
  expect check_round_trip(pieces.flat_map(second => pieces.map(third => first + second + third)))
    > 0
}
