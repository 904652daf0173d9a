// What --save writes, and what it leaves alone.
import server/scenarios {
  CommandResult, check_all_or_nothing, check_concurrent, read_file, run_command, write_file,
}
import ../main {
  Files, floor_arguments, floor_files, floor_order, floor_tests, refusal, results_csv, tests_csv,
  usual_arguments, usual_files, with_files,
}
import ./reports { expect_report }

test "a saved order is the floor's order in the next run" with scenarios {
  with_files(floor_files, () => {
    report = expect_report("{floor_arguments} --moves 1 --save order.csv", "floor_one_move.txt")
    expect report.moves() == [`Move "scan, full" to just after "vibration".`]
    expect read_file("order.csv")
      == "test\nspin-up\nservo\nhot-write\nhot-read\nvibration\n\"scan, full\"\n"

    next = expect_report("{floor_arguments} --moves 0", "floor_one_move_next_run.txt")
    expect next.old_order() == report.new_order()
  })
}

test "--save writes the old order for Keep, and doesn't change the report" with scenarios {
  // In the tie, the report's new order differs from the old one.
  tests = "test,minutes,celsius,after\nspin,1,25,\nscan,20,25,spin\nhot,10,45,spin\n"
  with_files(Files { ..usual_files, tests }, () => {
    for (rates, saved) in [
      ("--heating 0.5 --cooling 1", "test\nspin\nscan\nhot\n"),
      ("--heating 0.25 --cooling 0.25", "test\nspin\nhot\nscan\n"),
    ] {
      arguments = "tests.csv results.csv {rates}"
      expect run_command("{arguments} --save order.csv") == run_command(arguments)
      expect read_file("order.csv") == saved
    }
  })
}

test "--save can't replace the tests or the results" with scenarios {
  with_files(usual_files, () => {
    expect run_command("{usual_arguments} --save ./results.csv")
      == refusal("./results.csv: --save can't replace the results file, results.csv")
    expect run_command("{usual_arguments} --save tests.csv")
      == refusal("tests.csv: --save can't replace the tests file, tests.csv")
    expect read_file("tests.csv") == tests_csv and read_file("results.csv") == results_csv
  })
}

test "there's no report if the order can't be saved" with scenarios {
  tests = "test,minutes,celsius,after\na,5,25,\nb,5,25,\n"
  with_files(Files { tests, results: "sn,a,b\nd1,pass,fail\nd2,pass,pass\n" }, () => {
    expect run_command("{usual_arguments} --save nowhere/order.csv") == CommandResult {
      exit_code: 3,
      stderr: "sooner: the order wasn't saved: nowhere/order.csv: no such file or folder\n",
    }
  })
}

test "a run that fails leaves the saved order alone, and gives no report" with scenarios {
  with_files(floor_files, () => {
    expect run_command("{floor_arguments} --save nowhere/order.csv") == CommandResult {
      exit_code: 3,
      stderr: "sooner: the order wasn't saved: nowhere/order.csv: no such file or folder\n",
    }

    write_file("tests.csv", floor_tests.replace("90", "9000000000000000"))
    expect run_command("{floor_arguments} --save order.csv")
      == refusal("the times or temperatures are too large to add up")
    expect read_file("order.csv") == floor_order
  })
}

test "after a kill, a power loss or a failing disk, the saved order is whole" with scenarios {
  with_files(floor_files, () => check_all_or_nothing("{floor_arguments} --save order.csv"))
}

test "a save beside another save or a read acts as if they took turns" with scenarios {
  other = each("{usual_arguments} --moves 0 --save order.csv", floor_arguments)
  with_files(floor_files, () => check_concurrent("{usual_arguments} --save order.csv", other))
}
