// What the command makes of results that say skip.
import server/scenarios { run_command }
import ../main { Files, floor_arguments, refusal, usual_arguments, with_files }
import ./reports { expect_report }

const spin_up_tests = """
  test,minutes,celsius,after
  spin-up,2,25,
  seek,10,25,spin-up
  hot-read,10,55,spin-up

  """

test "a drive that skipped tests stays in the trial, and is counted once" with scenarios {
  results = """
    drive,spin-up,seek,hot-read
    d1,pass,pass,pass
    d2,fail,skip,skip
    d3,pass,fail,fail
    d4,pass,pass,fail
    d5,pass,pass,pass

    """
  with_files(Files { tests: spin_up_tests, results }, () => {
    report = expect_report(usual_arguments, "one_skipping_drive.txt")
    expect report.totals("Drives tested") == ("5", "5")
    expect report.totals("Drives with a skip") == ("1", "1")
  })
}

test "a bad cell beside a skip, or a skip with no cause, is refused" with scenarios {
  (cells, message) = each(
    ("fail,skip,skipped", `"hot-read" has to be pass, fail or skip, not "skipped"`),
    ("fail,,skip", `"seek" has to be pass, fail or skip, not ""`),
    ("pass,pass,skip", `"hot-read" is skipped, but the drive failed no test that it needs`),
  )
  results = "drive,spin-up,seek,hot-read\nd1,pass,pass,pass\nd2,{cells}\n"
  with_files(Files { tests: spin_up_tests, results }, () => {
    expect run_command(usual_arguments) == refusal("results.csv: line 3: {message}")
  })
}

test "failing an unrelated test doesn't explain a skip" with scenarios {
  tests = "test,minutes,celsius,after\nspin,2,25,\nvibration,8,25,\n"
  results = "drive,spin,vibration\nd1,pass,pass\nd2,fail,skip\n"
  with_files(Files { tests, results }, () => {
    message = `"vibration" is skipped, but the drive failed no test that it needs`
    expect run_command(usual_arguments) == refusal("results.csv: line 3: {message}")
  })
}

const servo_tests = """
  test,minutes,celsius,after
  spin-up,2,25,
  servo,6,25,spin-up
  hot-write,20,55,spin-up
  hot-read,5,55,hot-write;servo
  vibration,8,25,

  """
const servo_results = """
  drive,vibration,hot-read,hot-write,servo,spin-up
  d1,pass,pass,pass,pass,pass
  d2,pass,SKIP,Skip, skip ,fail
  d3,fail,skip,pass,fail,pass
  d4,pass,sKiP,fail,pass,pass
  d5,fail,pass,fail,pass,pass
  d6,fail,pass,pass,pass,pass
  d7,pass,fail,pass,pass,pass
  d8,pass,pass,pass,pass,pass

  """

test "a skip, however it's written, isn't a failure in the tables or the old sort" with scenarios {
  with_files(Files { tests: servo_tests, results: servo_results }, () => {
    report = expect_report(usual_arguments, "skips.txt")
    expect report.old_order() == ["spin-up", "vibration", "servo", "hot-write", "hot-read"]
    expect report.old_column("Fails") == ["1", "3", "1", "2", "1"]
  })
}

test "skips work with --current, --moves and --save" with scenarios {
  order = "test\nspin-up\nhot-write\nservo\nhot-read\nvibration\n"
  with_files(Files { tests: servo_tests, results: servo_results, order }, () => {
    report = expect_report("{floor_arguments} --moves 1 --save order.csv", "skips_one_move.txt")
    expect report.moves() == [`Move "servo" to just after "spin-up".`]

    next = expect_report("{floor_arguments} --moves 0", "skips_one_move_next_run.txt")
    expect next.old_order() == report.new_order()
  })
}

test "a test or a drive that's called skip isn't a skip" with scenarios {
  tests = "test,minutes,celsius,after\nseek,10,25,\nskip,4,25,\n"
  results = "drive,seek,skip\nskip,pass,fail\nd2,fail,pass\nd3,pass,pass\n"
  with_files(Files { tests, results }, () => {
    report = expect_report(usual_arguments, "named_skip.txt")
    expect report.totals("Drives with a skip") is none
  })
}
