// The moves that the command lists, with --current or --moves.
import server/scenarios { run_command, write_file }
import ../main {
  Files, floor_arguments, floor_files, floor_order, refusal, usual_arguments, usual_files,
  with_files,
}
import ./reports { expect_report }

test "the moves from the floor's order follow the recommendation" with scenarios {
  with_files(floor_files, () => {
    report = expect_report(floor_arguments, "floor.txt")
    expect report.moves()
      == [`Move "vibration" to just after "spin-up".`, `Move "hot-read" to just after "hot-write".`]
  })
}

test "a floor's order that can't run is refused with its file, and no report" with scenarios {
  with_files(floor_files, () => {
    expect run_command("{usual_arguments} --current x") == refusal("x: no such file or folder")

    write_file(
      "order.csv",
      "test\nspin-up\nservo\nhot-read\nhot-write\n\"scan, full\"\nvibration\n",
    )
    expect run_command(floor_arguments)
      == refusal(`order.csv: line 4: test "hot-read" is before its prerequisite "hot-write"`)

    write_file("order.csv", floor_order.replace("vibration\n", ""))
    expect run_command(floor_arguments) == refusal(`order.csv: test "vibration" is missing`)
  })
}

test "an order that only ties with the floor's isn't shown" with scenarios {
  tests = "test,minutes,celsius,after\nseek,5,25,\nread,10,25,\nwrite,10,25,\n"
  results = """
    drive,seek,read,write
    d1,fail,pass,pass
    d2,pass,pass,pass
    d3,pass,pass,pass

    """
  order = "test\nseek\nwrite\nread\n"
  with_files(Files { tests, results, order }, () => {
    report = expect_report(floor_arguments, "tie_with_floor.txt")
    expect report.keeps_old_order() and report.new_order() == ["seek", "write", "read"]
  })
}

test "tests that tie aren't moved along with the one that saves time" with scenarios {
  tests = "test,minutes,celsius,after\na,5,25,\nb,5,25,\nc,5,25,\nd,5,25,\ne,5,25,\n"
  results = "drive,a,b,c,d,e\nd1,fail,pass,pass,pass,pass\nd2,pass,pass,pass,pass,pass\n"
  order = "test\ne\nd\nc\nb\na\n"
  with_files(Files { tests, results, order }, () => {
    report = expect_report(floor_arguments, "ties_stay.txt")
    expect report.moves() == [`Move "a" to the start.`]
  })
}

test "an order with no spare move is saved, and kept by the next run" with scenarios {
  tests = """
    test,minutes,celsius,after
    spin-up,2,25,
    seek,10,25,spin-up
    scan,40,25,spin-up
    vibration,30,25,spin-up
    hot-write,25,55,spin-up
    hot-read,20,55,hot-write
    label,1,25,

    """
  results = """
    drive,spin-up,seek,scan,vibration,hot-write,hot-read,label
    d1,pass,pass,pass,fail,pass,pass,pass
    d2,pass,pass,pass,fail,pass,pass,pass
    d3,pass,pass,fail,fail,pass,pass,pass
    d4,pass,pass,pass,pass,pass,fail,pass
    d5,pass,pass,pass,pass,pass,pass,pass
    d6,pass,pass,pass,pass,pass,pass,pass

    """
  order = "test\nspin-up\nhot-write\nlabel\nscan\nseek\nhot-read\nvibration\n"
  with_files(Files { tests, results, order }, () => {
    report = expect_report("{floor_arguments} --save order.csv", "no_spare_move.txt")
    expect report.moves()
      == [`Move "vibration" to just after "spin-up".`, `Move "hot-read" to just after "hot-write".`]

    next = expect_report(floor_arguments, "no_spare_move_next_run.txt")
    expect next.old_order() == report.new_order() and next.keeps_old_order()
  })
}

test "a move limit also applies to the old sort's order" with scenarios {
  tests = """
    test,minutes,celsius,after
    seek,20,25,
    scan,40,25,
    hot-write,20,55,
    hot-read,60,55,

    """
  results = """
    drive,seek,scan,hot-write,hot-read
    d1,pass,pass,fail,pass
    d2,pass,pass,fail,fail
    d3,pass,pass,pass,pass
    d4,pass,pass,pass,pass
    d5,pass,pass,fail,pass
    d6,pass,fail,pass,pass
    d7,fail,pass,pass,pass
    d8,pass,pass,fail,pass

    """
  with_files(Files { tests, results }, () => {
    report = expect_report("{usual_arguments} --moves 2", "limit_on_old_sort.txt")
    expect report.moves()
      == [`Move "seek" to the start.`, `Move "hot-read" to just after "hot-write".`]
  })
}

test "above the limits that are searched exactly, the order is the quickest found" with scenarios {
  tests = "test,minutes,celsius,after\na,90,25,\nb,55,25,\nc,40,25,\nd,30,25,\ne,12,25,\nf,10,25,\n"
  results = """
    drive,a,b,c,d,e,f
    d1,fail,pass,pass,pass,pass,pass
    d2,pass,fail,pass,pass,pass,pass
    d3,pass,pass,fail,pass,pass,pass
    d4,pass,pass,pass,fail,pass,pass
    d5,pass,pass,pass,pass,fail,pass
    d6,pass,pass,pass,pass,pass,fail
    d7,pass,pass,pass,pass,pass,pass

    """
  with_files(Files { tests, results, order: "test\na\nb\nc\nd\ne\nf\n" }, () => {
    report = expect_report("{floor_arguments} --moves 04", "found_within_limit.txt")
    expect report.new_order() == ["e", "f", "d", "c", "b", "a"] and report.moves().size == 4
  })
}

test "a move limit is any whole number from 0 up, and nothing else" with scenarios {
  with_files(usual_files, () => {
    for (given, certainty, shown) in [
      ("00", "possible", "0"),
      ("03", "possible", "3"),
      ("4", "found", "4"),
      ("123456789012345678901234567890", "found", "123456789012345678901234567890"),
    ] {
      expect run_command("{usual_arguments} --moves {given}").stdout
        .lines()
        .has("New order: the quickest {certainty} within the move limit of {shown}")
    }

    for given in [
      "-1", "-0", "+1", "1.5", "2.0", "1e3", "1_0", "0x1", "all", "''", "' 1'", "٣", "",
    ] {
      result = run_command("{usual_arguments} --moves {given}")
      expect result.exit_code == 2 and result.stdout == "" and result.stderr.contains("--moves")
    }
  })
}
