// These tests run the real main, and the real C module, on a simulated machine.
import system { FakeDisk, FakeEnv, FakeLog, FakeStdout }
import server/scenarios { CommandResult, run_command, start_command, write_file }

const tests_csv = "test,minutes,celsius,after\nspin,1,25,\nhot,10,45,spin\nscan,20,25,spin\n"
const results_csv = "drive,spin,hot,scan\nd1,pass,fail,fail\nd2,pass,pass,pass\n"
const usual_arguments = "tests.csv results.csv --heating 0.5 --cooling 1"

fn with_tool(scene: fn()) {
  files = [("tests.csv", tests_csv.bytes), ("results.csv", results_csv.bytes)]
  scenarios.run(main, autostart: false, files: files, scene)
}

fn verdict(arguments: Str) -> Text {
  result = run_command(arguments)
  expect result.exit_code == 0 and result.stderr == ""
  result.stdout.lines().last() else panic("there's a report")
}

fn refusal(message: Str) -> CommandResult {
  CommandResult { exit_code: 2, stderr: "sooner: {message}\n" }
}

test "the slot's options decide whether the hot test is worth running early" with scenarios {
  keep = "Keep the old order. The new one takes no fewer minutes on these results."
  with_tool(() => {
    expect verdict(usual_arguments)
      == "Use the new order. It saves 0.33 slot hours (20 min, 19.6%) on these results."
    expect verdict("tests.csv results.csv --heating 0 --cooling 0") == keep
    expect verdict("tests.csv results.csv --heating 0.25 --cooling 0.25") == keep  // It's a tie.

    // The drives take 41 and 91 minutes in the old order, and 51 and 61 in the new one.
    expect verdict("{usual_arguments} --room 45")
      == "Use the new order. It saves 0.33 slot hours (20 min, 15.2%) on these results."
  })
}

test "bad input is refused with its file and line, and no report" with scenarios {
  with_tool(() => {
    expect run_command("x results.csv --heating 1 --cooling 1")
      == refusal("x: no such file or folder")

    write_file("tests.csv", tests_csv.replace("20", "9000000000000000"))
    expect run_command(usual_arguments)
      == refusal("the times or temperatures are too large to add up")

    write_file("results.csv", "{results_csv}d3,fail,,\n")
    expect run_command(usual_arguments)
      == refusal(`results.csv: line 4: "hot" has to be pass or fail, not ""`)

    write_file("tests.csv", "{tests_csv}cold,5,0,spun\n")
    expect run_command(usual_arguments)
      == refusal(`tests.csv: line 5: prerequisite "spun" isn't a test`)
  })
}

test "a missing or impossible option is refused" with scenarios {
  with_tool(() => {
    for options in [
      "--heating 1",
      "--heating -1 --cooling 1",
      "--heating 1 --cooling 1 --room -274",
    ] {
      result = run_command("tests.csv results.csv {options}")
      expect result.exit_code == 2 and result.stdout == ""
    }
  })
}

// Changes one byte of a file, or cuts the file short there.
test "a damaged file gives a report or a refusal" (is_in_tests: Bool, position: u16, new_byte: u8?)
    with scenarios {
  (name, text) = if is_in_tests { ("tests.csv", tests_csv) } else { ("results.csv", results_csv) }
  var damaged = copy text.bytes
  at = Int(position) % damaged.size
  if new_byte is some(byte) { damaged[at] = byte } else { damaged.truncate(at) }

  with_tool(() => {
    write_file(name, damaged)
    result = run_command(usual_arguments)
    expect result.exit_code == if result.stdout.is_empty() { 2 } else { 0 }
  })
}

test "a reader that goes away ends the tool with 141" with scenarios {
  with_tool(() => {
    process = start_command(usual_arguments)
    process.close_output()
    expect process.wait_for_exit(1m) == 141
  })
}

fn disk_with_trial() -> FakeDisk {
  var disk = FakeDisk.new()
  disk.files["tests.csv"] = tests_csv.bytes
  disk.files["results.csv"] = results_csv.bytes
  disk
}

test "a wrong answer from the C module gives no report"
    with Env = FakeEnv.new(),
      Fs, Disk = disk_with_trial(),
      Log = FakeLog.new(),
      Stdout, Console = FakeStdout.new() {
  Env.arguments = ["tests.csv", "results.csv", "--heating", "1", "--cooling", "1"]
  old_sort.OldSort.rank.answer_next([0, 1, 1])
  expect main() == 1 and Stdout.out == ""
  expect Log.lines == ["sooner: the old C module failed: it didn't rank each test exactly once"]
}
