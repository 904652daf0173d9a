// Tests the command's options and exit codes, and sets it up for the tests in end_to_end/.
import system { FakeDisk, FakeEnv, FakeLog, FakeStdout }
import server/scenarios { CommandResult, run_command, start_command }

pub const tests_csv = "test,minutes,celsius,after\nspin,1,25,\nhot,10,45,spin\nscan,20,25,spin\n"
pub const results_csv = "drive,spin,hot,scan\nd1,pass,fail,fail\nd2,pass,pass,pass\n"
pub const usual_arguments = "tests.csv results.csv --heating 0.5 --cooling 1"

// What the machine starts with, as tests.csv, results.csv and order.csv.
pub data Files { tests: [u8], results: [u8], order: Str? = none }

pub const usual_files = Files { tests: tests_csv, results: results_csv }

// A trial whose floor runs an order that two moves would improve.
pub const floor_tests = """
  test,minutes,celsius,after
  spin-up,2,25,
  servo,15,25,spin-up
  "scan, full",90,25,servo
  hot-write,25,55,servo
  hot-read,20,55,hot-write
  vibration,10,25,spin-up

  """
const floor_results = """
  drive,spin-up,servo,"scan, full",hot-write,hot-read,vibration
  d1,pass,pass,pass,pass,pass,fail
  d2,pass,fail,pass,pass,pass,fail
  d3,pass,pass,fail,pass,pass,fail
  d4,pass,pass,pass,fail,fail,pass
  d5,pass,pass,pass,pass,fail,pass
  d6,pass,pass,fail,fail,pass,pass
  d7,pass,fail,pass,pass,pass,pass
  d8,pass,pass,pass,pass,pass,pass
  d9,pass,pass,pass,pass,pass,pass
  d10,pass,pass,pass,pass,pass,pass

  """
pub const floor_order = "test\nspin-up\nservo\nhot-write\n\"scan, full\"\nhot-read\nvibration\n"
pub const floor_files = Files { tests: floor_tests, results: floor_results, order: floor_order }
pub const floor_arguments = "{usual_arguments} --current order.csv"

// Runs a scene on a simulated machine that has the real main, and the real C module.
pub fn with_files(files: Files, scene: fn()) {
  var on_disk: List<(Str, [u8])> = [("tests.csv", files.tests), ("results.csv", files.results)]
  if files.order is some(order) { on_disk.push(("order.csv", order.bytes)) }
  scenarios.run(main, autostart: false, files: on_disk, scene)
}

pub fn refusal(message: Str) -> CommandResult {
  CommandResult { exit_code: 2, stderr: "sooner: {message}\n" }
}

fn verdict(arguments: Str) -> Text {
  result = run_command(arguments)
  expect result.exit_code == 0 and result.stderr == ""
  result.stdout.lines().last() else panic("there's a report")
}

test "the slot's options decide whether the hot test is worth running early" with scenarios {
  keep = "Keep the old order. The new one takes no fewer minutes on these results."
  with_files(usual_files, () => {
    expect verdict(usual_arguments)
      == "Use the new order. It saves 0.33 slot hours (20 min, 19.6%) on these results."
    expect verdict("tests.csv results.csv --heating 0 --cooling 0") == keep
    expect verdict("tests.csv results.csv --heating 0.25 --cooling 0.25") == keep  // It's a tie.

    // The drives take 41 and 91 minutes in the old order, and 51 and 61 in the new one.
    expect verdict("{usual_arguments} --room 45")
      == "Use the new order. It saves 0.33 slot hours (20 min, 15.2%) on these results."
  })
}

test "a missing or impossible option is refused" with scenarios {
  with_files(usual_files, () => {
    for options in [
      "--heating 1",
      "--heating -1 --cooling 1",
      "--heating 1 --cooling 1 --room -274",
    ] {
      result = run_command("tests.csv results.csv {options}")
      expect result.exit_code == 2 and result.stdout == ""
    }
  })
}

test "a reader that goes away ends the tool with 141" with scenarios {
  with_files(usual_files, () => {
    process = start_command(usual_arguments)
    process.close_output()
    expect process.wait_for_exit(1m) == 141
  })
}

fn disk_with_trial() -> FakeDisk {
  var disk = FakeDisk.new()
  disk.files["tests.csv"] = tests_csv.bytes
  disk.files["results.csv"] = results_csv.bytes
  disk
}

test "a wrong answer from the C module gives no report"
    with Env = FakeEnv.new(),
      Fs, Disk = disk_with_trial(),
      Log = FakeLog.new(),
      Stdout, Console = FakeStdout.new() {
  Env.arguments = ["tests.csv", "results.csv", "--heating", "1", "--cooling", "1"]
  old_sort.OldSort.rank.answer_next([0, 1, 1])
  expect main() == 1 and Stdout.out == ""
  expect Log.lines == ["sooner: the old C module failed: it didn't rank each test exactly once"]
}
