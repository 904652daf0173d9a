// These tests run the real main, and the real C module, on a simulated machine.
import system { FakeDisk, FakeEnv, FakeLog, FakeStdout }
import server/scenarios {
  CommandResult, check_all_or_nothing, check_concurrent, read_file, run_command, start_command,
  write_file,
}
import ./end_to_end/reports { expect_report }
import ./plain_reader

const tests_csv = "test,minutes,celsius,after\nspin,1,25,\nhot,10,45,spin\nscan,20,25,spin\n"
const results_csv = "drive,spin,hot,scan\nd1,pass,fail,fail\nd2,pass,pass,pass\n"
const skipping_results_csv = "drive,spin,hot,scan\nd1,fail,skip,skip\nd2,pass,pass,fail\n"
const usual_arguments = "tests.csv results.csv --heating 0.5 --cooling 1"

// What the machine starts with, as tests.csv, results.csv and order.csv.
data Files { tests: [u8], results: [u8], order: Str? = none }

const usual_files = Files { tests: tests_csv, results: results_csv }

fn with_files(files: Files, scene: fn()) {
  var on_disk: List<(Str, [u8])> = [("tests.csv", files.tests), ("results.csv", files.results)]
  if files.order is some(order) { on_disk.push(("order.csv", order.bytes)) }
  scenarios.run(main, autostart: false, files: on_disk, scene)
}

fn verdict(arguments: Str) -> Text {
  result = run_command(arguments)
  expect result.exit_code == 0 and result.stderr == ""
  result.stdout.lines().last() else panic("there's a report")
}

fn refusal(message: Str) -> CommandResult {
  CommandResult { exit_code: 2, stderr: "sooner: {message}\n" }
}

test "the slot's options decide whether the hot test is worth running early" with scenarios {
  keep = "Keep the old order. The new one takes no fewer minutes on these results."
  with_files(usual_files, () => {
    expect verdict(usual_arguments)
      == "Use the new order. It saves 0.33 slot hours (20 min, 19.6%) on these results."
    expect verdict("tests.csv results.csv --heating 0 --cooling 0") == keep
    expect verdict("tests.csv results.csv --heating 0.25 --cooling 0.25") == keep  // It's a tie.

    // The drives take 41 and 91 minutes in the old order, and 51 and 61 in the new one.
    expect verdict("{usual_arguments} --room 45")
      == "Use the new order. It saves 0.33 slot hours (20 min, 15.2%) on these results."
  })
}

test "bad input is refused with its file and line, and no report" with scenarios {
  with_files(usual_files, () => {
    expect run_command("x results.csv --heating 1 --cooling 1")
      == refusal("x: no such file or folder")

    write_file("tests.csv", tests_csv.replace("20", "9000000000000000"))
    expect run_command(usual_arguments)
      == refusal("the times or temperatures are too large to add up")

    write_file("results.csv", "{results_csv}d3,fail,,\n")
    expect run_command(usual_arguments)
      == refusal(`results.csv: line 4: "hot" has to be pass, fail or skip, not ""`)

    write_file("tests.csv", "{tests_csv}cold,5,0,spun\n")
    expect run_command(usual_arguments)
      == refusal(`tests.csv: line 5: prerequisite "spun" isn't a test`)
  })
}

test "a prerequisite that spilled into a column of notes is refused" with scenarios {
  (tests, results, place) = each(
    (
      "test,minutes,celsius,after,notes\nspin,2,25,,\nwrite,20,25,spin,\nread,5,25,spin,write\n",
      "drive,spin,write,read\nd1,pass,pass,fail\nd2,pass,pass,pass\n",
      `line 4: "write" in column "notes"`,
    ),
    (
      """
        test,minutes,celsius,after,owner,notes
        spin,2,25,,lab,
        read,5,25,spin,lab,slow; seek{" "}
        seek,4,25,spin,lab,

        """,
      "drive,spin,read,seek\nd1,pass,fail,pass\nd2,pass,pass,pass\n",
      `line 3: "seek" in column "notes"`,
    ),
  )
  with_files(Files { tests, results }, () => {
    expect run_command(usual_arguments)
      == refusal("tests.csv: {place} names a test (prerequisites go in one cell, as in a;b)")
  })
}

test "other notes, a row's own name and columns before after are ignored" with scenarios {
  tests = """
    like,test,minutes,celsius,after,label,notes
    ,spin,2,25,,spin,Write
    read,write,20,25,spin,write,slower than read
    write,read,5,25,spin;write,read,

    """
  results = "drive,spin,write,read\nd1,pass,pass,fail\nd2,pass,pass,pass\n"
  with_files(Files { tests, results }, () => {
    report = expect_report(usual_arguments, "ignored_notes.txt")
    expect report.new_order() == ["spin", "write", "read"]
  })
}

test "stray quotes that swallow a drive are refused" with scenarios {
  (results, message) = each(
    ("\"sn,a,b\nd1,pass,fail\nd2\",a,b\nd3,pass,pass\n", "line 1: a heading"),
    // Ditto marks.
    ("sn,a,b\nd1,pass,pass\n\",pass,fail\n\",pass,pass\n", "line 3: a serial number"),
  )
  tests = "test,minutes,celsius,after\na,5,25,\nb,5,25,\n"
  with_files(Files { tests, results }, () => {
    expect run_command(usual_arguments) == refusal("results.csv: {message} can't span lines")
  })
}

test "a missing or impossible option is refused" with scenarios {
  with_files(usual_files, () => {
    for options in [
      "--heating 1",
      "--heating -1 --cooling 1",
      "--heating 1 --cooling 1 --room -274",
    ] {
      result = run_command("tests.csv results.csv {options}")
      expect result.exit_code == 2 and result.stdout == ""
    }
  })
}

// A trial whose floor runs an order that two moves would improve.
const floor_tests = """
  test,minutes,celsius,after
  spin-up,2,25,
  servo,15,25,spin-up
  "scan, full",90,25,servo
  hot-write,25,55,servo
  hot-read,20,55,hot-write
  vibration,10,25,spin-up

  """
const floor_results = """
  drive,spin-up,servo,"scan, full",hot-write,hot-read,vibration
  d1,pass,pass,pass,pass,pass,fail
  d2,pass,fail,pass,pass,pass,fail
  d3,pass,pass,fail,pass,pass,fail
  d4,pass,pass,pass,fail,fail,pass
  d5,pass,pass,pass,pass,fail,pass
  d6,pass,pass,fail,fail,pass,pass
  d7,pass,fail,pass,pass,pass,pass
  d8,pass,pass,pass,pass,pass,pass
  d9,pass,pass,pass,pass,pass,pass
  d10,pass,pass,pass,pass,pass,pass

  """
const floor_order = "test\nspin-up\nservo\nhot-write\n\"scan, full\"\nhot-read\nvibration\n"
const floor_files = Files { tests: floor_tests, results: floor_results, order: floor_order }
const floor_arguments = "{usual_arguments} --current order.csv"

test "the moves from the floor's order follow the recommendation" with scenarios {
  with_files(floor_files, () => {
    report = expect_report(floor_arguments, "floor.txt")
    expect report.moves()
      == [`Move "vibration" to just after "spin-up".`, `Move "hot-read" to just after "hot-write".`]
  })
}

test "a floor's order that can't run is refused with its file, and no report" with scenarios {
  with_files(floor_files, () => {
    expect run_command("{usual_arguments} --current x") == refusal("x: no such file or folder")

    write_file(
      "order.csv",
      "test\nspin-up\nservo\nhot-read\nhot-write\n\"scan, full\"\nvibration\n",
    )
    expect run_command(floor_arguments)
      == refusal(`order.csv: line 4: test "hot-read" is before its prerequisite "hot-write"`)

    write_file("order.csv", floor_order.replace("vibration\n", ""))
    expect run_command(floor_arguments) == refusal(`order.csv: test "vibration" is missing`)
  })
}

test "an order that only ties with the floor's isn't shown" with scenarios {
  tests = "test,minutes,celsius,after\nseek,5,25,\nread,10,25,\nwrite,10,25,\n"
  results = """
    drive,seek,read,write
    d1,fail,pass,pass
    d2,pass,pass,pass
    d3,pass,pass,pass

    """
  order = "test\nseek\nwrite\nread\n"
  with_files(Files { tests, results, order }, () => {
    report = expect_report(floor_arguments, "tie_with_floor.txt")
    expect report.keeps_old_order() and report.new_order() == ["seek", "write", "read"]
  })
}

test "tests that tie aren't moved along with the one that saves time" with scenarios {
  tests = "test,minutes,celsius,after\na,5,25,\nb,5,25,\nc,5,25,\nd,5,25,\ne,5,25,\n"
  results = "drive,a,b,c,d,e\nd1,fail,pass,pass,pass,pass\nd2,pass,pass,pass,pass,pass\n"
  order = "test\ne\nd\nc\nb\na\n"
  with_files(Files { tests, results, order }, () => {
    report = expect_report(floor_arguments, "ties_stay.txt")
    expect report.moves() == [`Move "a" to the start.`]
  })
}

test "an order with no spare move is saved, and kept by the next run" with scenarios {
  tests = """
    test,minutes,celsius,after
    spin-up,2,25,
    seek,10,25,spin-up
    scan,40,25,spin-up
    vibration,30,25,spin-up
    hot-write,25,55,spin-up
    hot-read,20,55,hot-write
    label,1,25,

    """
  results = """
    drive,spin-up,seek,scan,vibration,hot-write,hot-read,label
    d1,pass,pass,pass,fail,pass,pass,pass
    d2,pass,pass,pass,fail,pass,pass,pass
    d3,pass,pass,fail,fail,pass,pass,pass
    d4,pass,pass,pass,pass,pass,fail,pass
    d5,pass,pass,pass,pass,pass,pass,pass
    d6,pass,pass,pass,pass,pass,pass,pass

    """
  order = "test\nspin-up\nhot-write\nlabel\nscan\nseek\nhot-read\nvibration\n"
  with_files(Files { tests, results, order }, () => {
    report = expect_report("{floor_arguments} --save order.csv", "no_spare_move.txt")
    expect report.moves()
      == [`Move "vibration" to just after "spin-up".`, `Move "hot-read" to just after "hot-write".`]

    next = expect_report(floor_arguments, "no_spare_move_next_run.txt")
    expect next.old_order() == report.new_order() and next.keeps_old_order()
  })
}

test "a move limit also applies to the old sort's order" with scenarios {
  tests = """
    test,minutes,celsius,after
    seek,20,25,
    scan,40,25,
    hot-write,20,55,
    hot-read,60,55,

    """
  results = """
    drive,seek,scan,hot-write,hot-read
    d1,pass,pass,fail,pass
    d2,pass,pass,fail,fail
    d3,pass,pass,pass,pass
    d4,pass,pass,pass,pass
    d5,pass,pass,fail,pass
    d6,pass,fail,pass,pass
    d7,fail,pass,pass,pass
    d8,pass,pass,fail,pass

    """
  with_files(Files { tests, results }, () => {
    report = expect_report("{usual_arguments} --moves 2", "limit_on_old_sort.txt")
    expect report.moves()
      == [`Move "seek" to the start.`, `Move "hot-read" to just after "hot-write".`]
  })
}

test "a move limit is any whole number from 0 up, and nothing else" with scenarios {
  with_files(usual_files, () => {
    for (given, certainty, shown) in [
      ("00", "possible", "0"),
      ("03", "possible", "3"),
      ("4", "found", "4"),
      ("123456789012345678901234567890", "found", "123456789012345678901234567890"),
    ] {
      expect run_command("{usual_arguments} --moves {given}").stdout
        .lines()
        .has("New order: the quickest {certainty} within the move limit of {shown}")
    }

    for given in [
      "-1", "-0", "+1", "1.5", "2.0", "1e3", "1_0", "0x1", "all", "''", "' 1'", "٣", "",
    ] {
      result = run_command("{usual_arguments} --moves {given}")
      expect result.exit_code == 2 and result.stdout == "" and result.stderr.contains("--moves")
    }
  })
}

test "a saved order is the floor's order in the next run" with scenarios {
  with_files(floor_files, () => {
    report = expect_report("{floor_arguments} --moves 1 --save order.csv", "floor_one_move.txt")
    expect report.moves() == [`Move "scan, full" to just after "vibration".`]
    expect read_file("order.csv")
      == "test\nspin-up\nservo\nhot-write\nhot-read\nvibration\n\"scan, full\"\n"

    next = expect_report("{floor_arguments} --moves 0", "floor_one_move_next_run.txt")
    expect next.old_order() == report.new_order()
  })
}

test "--save writes the old order for Keep, and doesn't change the report" with scenarios {
  // In the tie, the report's new order differs from the old one.
  tests = "test,minutes,celsius,after\nspin,1,25,\nscan,20,25,spin\nhot,10,45,spin\n"
  with_files(Files { ..usual_files, tests }, () => {
    for (rates, saved) in [
      ("--heating 0.5 --cooling 1", "test\nspin\nscan\nhot\n"),
      ("--heating 0.25 --cooling 0.25", "test\nspin\nhot\nscan\n"),
    ] {
      arguments = "tests.csv results.csv {rates}"
      expect run_command("{arguments} --save order.csv") == run_command(arguments)
      expect read_file("order.csv") == saved
    }
  })
}

test "--save can't replace the tests or the results" with scenarios {
  with_files(usual_files, () => {
    expect run_command("{usual_arguments} --save ./results.csv")
      == refusal("./results.csv: --save can't replace the results file, results.csv")
    expect run_command("{usual_arguments} --save tests.csv")
      == refusal("tests.csv: --save can't replace the tests file, tests.csv")
    expect read_file("tests.csv") == tests_csv and read_file("results.csv") == results_csv
  })
}

test "a run that fails leaves the saved order alone, and gives no report" with scenarios {
  with_files(floor_files, () => {
    expect run_command("{floor_arguments} --save nowhere/order.csv") == CommandResult {
      exit_code: 3,
      stderr: "sooner: the order wasn't saved: nowhere/order.csv: no such file or folder\n",
    }

    write_file("tests.csv", floor_tests.replace("90", "9000000000000000"))
    expect run_command("{floor_arguments} --save order.csv")
      == refusal("the times or temperatures are too large to add up")
    expect read_file("order.csv") == floor_order
  })
}

test "after a kill, a power loss or a failing disk, the saved order is whole" with scenarios {
  with_files(floor_files, () => check_all_or_nothing("{floor_arguments} --save order.csv"))
}

test "a save beside another save or a read acts as if they took turns" with scenarios {
  other = each("{usual_arguments} --moves 0 --save order.csv", floor_arguments)
  with_files(floor_files, () => check_concurrent("{usual_arguments} --save order.csv", other))
}

const spin_up_tests = """
  test,minutes,celsius,after
  spin-up,2,25,
  seek,10,25,spin-up
  hot-read,10,55,spin-up

  """

test "a drive that skipped tests stays in the trial, and is counted once" with scenarios {
  results = """
    drive,spin-up,seek,hot-read
    d1,pass,pass,pass
    d2,fail,skip,skip
    d3,pass,fail,fail
    d4,pass,pass,fail
    d5,pass,pass,pass

    """
  with_files(Files { tests: spin_up_tests, results }, () => {
    report = expect_report(usual_arguments, "one_skipping_drive.txt")
    expect report.totals("Drives tested") == ("5", "5")
    expect report.totals("Drives with a skip") == ("1", "1")
  })
}

test "a bad cell beside a skip, or a skip with no cause, is refused" with scenarios {
  (cells, message) = each(
    ("fail,skip,skipped", `"hot-read" has to be pass, fail or skip, not "skipped"`),
    ("fail,,skip", `"seek" has to be pass, fail or skip, not ""`),
    ("pass,pass,skip", `"hot-read" is skipped, but the drive failed no test that it needs`),
  )
  results = "drive,spin-up,seek,hot-read\nd1,pass,pass,pass\nd2,{cells}\n"
  with_files(Files { tests: spin_up_tests, results }, () => {
    expect run_command(usual_arguments) == refusal("results.csv: line 3: {message}")
  })
}

const servo_tests = """
  test,minutes,celsius,after
  spin-up,2,25,
  servo,6,25,spin-up
  hot-write,20,55,spin-up
  hot-read,5,55,hot-write;servo
  vibration,8,25,

  """
const servo_results = """
  drive,vibration,hot-read,hot-write,servo,spin-up
  d1,pass,pass,pass,pass,pass
  d2,pass,SKIP,Skip, skip ,fail
  d3,fail,skip,pass,fail,pass
  d4,pass,sKiP,fail,pass,pass
  d5,fail,pass,fail,pass,pass
  d6,fail,pass,pass,pass,pass
  d7,pass,fail,pass,pass,pass
  d8,pass,pass,pass,pass,pass

  """

test "a skip, however it's written, isn't a failure in the tables or the old sort" with scenarios {
  with_files(Files { tests: servo_tests, results: servo_results }, () => {
    report = expect_report(usual_arguments, "skips.txt")
    expect report.old_order() == ["spin-up", "vibration", "servo", "hot-write", "hot-read"]
    expect report.old_column("Fails") == ["1", "3", "1", "2", "1"]
  })
}

test "skips work with --current, --moves and --save" with scenarios {
  order = "test\nspin-up\nhot-write\nservo\nhot-read\nvibration\n"
  with_files(Files { tests: servo_tests, results: servo_results, order }, () => {
    report = expect_report("{floor_arguments} --moves 1 --save order.csv", "skips_one_move.txt")
    expect report.moves() == [`Move "servo" to just after "spin-up".`]

    next = expect_report("{floor_arguments} --moves 0", "skips_one_move_next_run.txt")
    expect next.old_order() == report.new_order()
  })
}

test "a test or a drive that's called skip isn't a skip" with scenarios {
  tests = "test,minutes,celsius,after\nseek,10,25,\nskip,4,25,\n"
  results = "drive,seek,skip\nskip,pass,fail\nd2,fail,pass\nd3,pass,pass\n"
  with_files(Files { tests, results }, () => {
    report = expect_report(usual_arguments, "named_skip.txt")
    expect report.totals("Drives with a skip") is none
  })
}

type Damage = cut | drop | change(u8) | insert(u8)

// The two files, with one of them damaged at one byte.
fn damaged_files(
  has_skips: Bool,
  is_in_tests: Bool,
  position: Int,
  damage: Damage,
) -> (List<u8>, List<u8>) {
  var tests = copy tests_csv.bytes
  var results = copy (if has_skips { skipping_results_csv } else { results_csv }).bytes
  edit file = if is_in_tests { tests } else { results }
  at = position % file.size
  match damage {
    :cut => file.truncate(at)
    :drop => _ = file.remove(at)
    :change(byte) => file[at] = byte
    :insert(byte) => file.insert(at, byte)
  }

  (tests, results)
}

fn read_plainly(tests_file: [u8], results_file: [u8]) -> Trial? {
  tests = try plain_reader.read_tests(tests_file)
  drives = try plain_reader.read_results(results_file, tests)
  Trial { tests, drives, slot: Slot { room: 25, heating: 0.5, cooling: 1 } }
}

test "a damaged file gives the report for what it now says, or a refusal" (
  has_skips: Bool,
  is_in_tests: Bool,
  position: u16,
  damage: Damage,
) with scenarios {
  (tests_file, results_file) = damaged_files(has_skips, is_in_tests, position, damage)
  expected = read_plainly(tests_file, results_file).map(trial => report.render(Plan.of(trial)))

  with_files(Files { tests: tests_file, results: results_file }, () => {
    result = run_command(usual_arguments)
    if expected is some(stdout) {
      expect result == CommandResult { stdout }
    } else {
      expect result.exit_code == 2 and result.stdout == ""
      expect ["tests.csv", "results.csv"].any(name => result.stderr.starts_with("sooner: {name}: "))
    }
  })
}

fn parse(tests_file: [u8], results_file: [u8]) -> (List<suite.Test>, List<trial.Drive>)? {
  tests = input.parse_tests(try tests_file.utf8()) catch _ { return none }
  drives = input.parse_results(try results_file.utf8(), tests) catch _ { return none }
  (tests, drives)
}

// Few of the drawn damages above leave a valid file, so this tries every one.
test "every damage to one byte is read as it's written, or refused" {
  var damages: List<Damage> = [:cut, :drop]
  for byte in 0..256 { damages += [:change(u8(byte)), :insert(u8(byte))] }

  (has_skips, is_in_tests) = (each(true, false), each(true, false))
  position = each(0..max(tests_csv.size, max(results_csv.size, skipping_results_csv.size)))
  for damage in damages {
    (tests_file, results_file) = damaged_files(has_skips, is_in_tests, position, damage)
    expected = read_plainly(tests_file, results_file).map(trial => (trial.tests, trial.drives))
    expect (damage, parse(tests_file, results_file)) == (damage, expected)
  }
}

test "a reader that goes away ends the tool with 141" with scenarios {
  with_files(usual_files, () => {
    process = start_command(usual_arguments)
    process.close_output()
    expect process.wait_for_exit(1m) == 141
  })
}

fn disk_with_trial() -> FakeDisk {
  var disk = FakeDisk.new()
  disk.files["tests.csv"] = tests_csv.bytes
  disk.files["results.csv"] = results_csv.bytes
  disk
}

test "a wrong answer from the C module gives no report"
    with Env = FakeEnv.new(),
      Fs, Disk = disk_with_trial(),
      Log = FakeLog.new(),
      Stdout, Console = FakeStdout.new() {
  Env.arguments = ["tests.csv", "results.csv", "--heating", "1", "--cooling", "1"]
  old_sort.OldSort.rank.answer_next([0, 1, 1])
  expect main() == 1 and Stdout.out == ""
  expect Log.lines == ["sooner: the old C module failed: it didn't rank each test exactly once"]
}
