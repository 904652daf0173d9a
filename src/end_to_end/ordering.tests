// The new order that the command finds with neither --current nor --moves.
import server/scenarios
import ../main { Files, usual_arguments, with_files }
import ./reports { expect_report }

test "cold tests run together, with fractions of a minute and a cooler room" with scenarios {
  tests = """
    test,minutes,celsius,after
    spin-up,1.125,20,
    cold-seek,7.5,-10,spin-up
    scan,240.25,20,spin-up
    hot-read,12,60,spin-up
    cold-write,30,-10,spin-up

    """
  results = """
    drive,spin-up,cold-seek,scan,hot-read,cold-write
    d1,pass,fail,pass,pass,pass
    d2,pass,fail,pass,pass,fail
    d3,pass,pass,pass,fail,pass
    d4,pass,pass,fail,fail,pass
    d5,pass,pass,pass,pass,fail
    d6,pass,pass,fail,pass,pass
    d7,pass,pass,pass,pass,pass
    d8,pass,pass,pass,pass,pass
    d9,pass,pass,pass,pass,pass

    """
  with_files(Files { tests, results }, () => {
    arguments = "tests.csv results.csv --heating 0.375 --cooling 1.25 --room 20"
    report = expect_report(arguments, "cold_tests.txt")
    expect report.new_order()[1..3] == ["cold-seek", "cold-write"]
    expect report.totals("Total minutes") == ("2,410.125", "2,149.375")
  })
}

test "with over 20 tests, one that only catches another's drives still goes last" with scenarios {
  var tests = "test,minutes,celsius,after\ns1,1,25,\n"
  for step in 2..=19 { tests.add("s{step},{step},25,s{step - 1}\n") }
  tests.add("scan,20,25,\nrescan,22,25,\n")

  names = List.filled_by(19, at => "s{at + 1}") + ["scan", "rescan"]
  scans: List<Text> = ["scan", "rescan"]
  failures: List<List<Text>> = [scans, scans, scans, ["s3"], ["s12"], ["s19"], [], []]
  var results = "drive,{names.join(",")}\n"
  for at, failed in failures {
    cells = names.map(name => if failed.has(name) { "fail" } else { "pass" })
    results.add("d{at + 1},{cells.join(",")}\n")
  }

  with_files(Files { tests, results }, () => {
    expect expect_report(usual_arguments, "over_20_tests.txt").new_order().last() == "rescan"
  })
}
