// What the command makes of odd or mistaken tests and results.
import server/scenarios { run_command, write_file }
import ../main { Files, refusal, results_csv, tests_csv, usual_arguments, usual_files, with_files }
import ./reports { expect_report }

test "bad input is refused with its file and line, and no report" with scenarios {
  with_files(usual_files, () => {
    expect run_command("x results.csv --heating 1 --cooling 1")
      == refusal("x: no such file or folder")

    write_file("tests.csv", tests_csv.replace("20", "9000000000000000"))
    expect run_command(usual_arguments)
      == refusal("the times or temperatures are too large to add up")

    write_file("results.csv", "{results_csv}d3,fail,,\n")
    expect run_command(usual_arguments)
      == refusal(`results.csv: line 4: "hot" has to be pass, fail or skip, not ""`)

    write_file("tests.csv", "{tests_csv}cold,5,0,spun\n")
    expect run_command(usual_arguments)
      == refusal(`tests.csv: line 5: prerequisite "spun" isn't a test`)
  })
}

test "a prerequisite that spilled into a column of notes is refused" with scenarios {
  (tests, results, place) = each(
    (
      "test,minutes,celsius,after,notes\nspin,2,25,,\nwrite,20,25,spin,\nread,5,25,spin,write\n",
      "drive,spin,write,read\nd1,pass,pass,fail\nd2,pass,pass,pass\n",
      `line 4: "write" in column "notes"`,
    ),
    (
      """
        test,minutes,celsius,after,owner,notes
        spin,2,25,,lab,
        read,5,25,spin,lab,slow; seek{" "}
        seek,4,25,spin,lab,

        """,
      "drive,spin,read,seek\nd1,pass,fail,pass\nd2,pass,pass,pass\n",
      `line 3: "seek" in column "notes"`,
    ),
  )
  with_files(Files { tests, results }, () => {
    expect run_command(usual_arguments)
      == refusal("tests.csv: {place} names a test (prerequisites go in one cell, as in a;b)")
  })
}

test "other notes, a row's own name and columns before after are ignored" with scenarios {
  tests = """
    like,test,minutes,celsius,after,label,notes
    ,spin,2,25,,spin,Write
    read,write,20,25,spin,write,slower than read
    write,read,5,25,spin;write,read,

    """
  results = "drive,spin,write,read\nd1,pass,pass,fail\nd2,pass,pass,pass\n"
  with_files(Files { tests, results }, () => {
    report = expect_report(usual_arguments, "ignored_notes.txt")
    expect report.new_order() == ["spin", "write", "read"]
  })
}

test "tests may be named by numbers, even with after to the left of minutes" with scenarios {
  tests = "\u{feff}test,after,minutes,celsius,notes\r\n1,,2,25,\r\n2,1,3,25,\r\n3,1,1,40,\r\n"
  results = "\u{feff}drive,1,2,3\r\n"
    + "d1,pass,fail,fail\r\nd2,pass,fail,pass\r\nd3,pass,pass,fail\r\nd4,pass,pass,pass\r\n"
  with_files(Files { tests, results }, () => {
    expect expect_report(usual_arguments, "numbered_tests.txt").new_order() == ["1", "2", "3"]
  })
}

test "prerequisites that form a cycle are refused" with scenarios {
  tests = "test,minutes,celsius,after\nspin,2,25,\nwrite,20,25,spin;read\nread,5,25,write\n"
  with_files(Files { tests, results: "drive,spin,write,read\nd1,pass,pass,fail\n" }, () => {
    expect run_command(usual_arguments)
      == refusal("tests.csv: the prerequisites form a cycle: write after read after write")
  })
}

test "stray quotes that swallow a drive are refused" with scenarios {
  (results, message) = each(
    ("\"sn,a,b\nd1,pass,fail\nd2\",a,b\nd3,pass,pass\n", "line 1: a heading"),
    // Ditto marks.
    ("sn,a,b\nd1,pass,pass\n\",pass,fail\n\",pass,pass\n", "line 3: a serial number"),
  )
  tests = "test,minutes,celsius,after\na,5,25,\nb,5,25,\n"
  with_files(Files { tests, results }, () => {
    expect run_command(usual_arguments) == refusal("results.csv: {message} can't span lines")
  })
}
