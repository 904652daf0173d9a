import ./input { header, two_tests }
import ./samples { all_orders, random_trial }
import ./tests_file

test "results are matched to tests by heading, as a spreadsheet might save them" {
  expect parse("\u{feff}serial, b,a\r\nd1,FAIL, Pass\r\nd2,pass,pass\r\n", two_tests())
    == [Drive { failed: [1] }, Drive { failed: [] }]
}

test "results that are incomplete or unclear are refused with the reason" {
  (text, message) = each(
    ("", "there are no drives"),
    ("drive,a,b\n", "there are no drives"),
    ("drive,a\nd,pass", `there's no column for "b" after the serial numbers`),
    ("a,b\npass,pass", `there's no column for "a" after the serial numbers`),
    ("drive,a,b,c\nd,pass,pass,fail", `column "c" isn't one of the tests`),
    ("drive,a,b\nd,fail,", `line 2: "b" has to be pass, fail or skip, not ""`),
    ("drive,a,b\nd,1,pass", `line 2: "a" has to be pass, fail or skip, not "1"`),
    ("drive,a,b\nd,skip,skipped", `line 2: "b" has to be pass, fail or skip, not "skipped"`),
    ("drive,a,b\n,pass,pass", "line 2: a drive needs a serial number"),
    ("drive,a,b\n\"d,fail,fail\ne\",pass,pass", "line 2: a serial number can't span lines"),
    ("drive,a,b\n\"d,fail,fail\re\",pass,pass", "line 2: a serial number can't span lines"),
    ("\n\n\"serial\nnumber\",a,b\nd,pass,pass", "line 3: a heading can't span lines"),
    ("drive,\"a\rb\",b\nd,pass,pass", "line 1: a heading can't span lines"),
    ("drive,a,b\nd,pass,pass\nd,fail,pass", `line 3: drive "d" is listed twice`),
  )
  expect parse(text, two_tests()) fails Invalid { message }
}

test "a line break that only pads a heading or a serial number is ignored" {
  expect parse("\"drive\n\",a,\"\nb\"\n\"d\r\n\",pass,fail", two_tests()) == [Drive { failed: [1] }]
}

fn chained_tests() -> List<Test> {
  tests_file.parse("{header}c,1,25,b\nb,1,25,a\na,1,25,\nother,1,25,")
}

test "a skip can follow a failure at any distance, whatever came between" {
  (middle, drive) = each(
    (" SKIP ", Drive { failed: [2], skipped: [1, 0] }),
    ("pass", Drive { failed: [2], skipped: [0] }),
    ("fail", Drive { failed: [2, 1], skipped: [0] }),
  )
  expect parse("drive,a,b,c,other\nskip,fail,{middle},sKiP,pass", chained_tests()) == [drive]
}

test "a skip that follows no failed prerequisite is refused, and the earliest is named" {
  (cells, name) = each(
    ("skip,pass,pass,pass", "c"),
    ("skip,skip,skip,skip", "a"),
    ("skip,skip,pass,fail", "b"),
    ("fail,skip,pass,pass", "b"),
    ("skip,skip,fail,skip", "other"),
  )
  text = "drive,c,b,a,other\nd1,skip,skip,fail,pass\nd2,{cells}"
  expect parse(text, chained_tests()) fails Invalid {
    message: "line 3: \"{name}\" is skipped, but the drive failed no test that it needs",
  }
}

test "a drive is refused just if some order would bring it to a test that it skipped" (seed: u32) {
  tests = random_trial(seed, 4).tests
  orders = all_orders(4).filter(order => suite.is_runnable(tests, order))
  for choice in 0..81 {
    cells = List.filled_by(4, id => ["pass", "fail", "skip"][choice / Int(3).pow(id) % 3])
    text = "drive,t0,t1,t2,t3\nd,{cells.join(",")}"
    stops =
      orders.filter_map(order => order.map(id => cells[id]).first_where(cell => cell != "pass"))
    if stops.has("skip") {
      expect parse(text, tests) fails Invalid { .. }
    } else {
      expect parse(text, tests).size == 1
    }
  }
}

test "a no-break space doesn't hide a repeated drive" {
  expect parse("drive,a,b\nd,pass,fail\nd\u{a0},pass,fail", two_tests()) fails Invalid {
    message: `line 3: drive "d" is listed twice`,
  }
}

test "a short row, a long one and a repeated column are refused" {
  text = each("drive,a,b\nd,pass", "drive,a,b\nd,pass,pass,fail", "drive,a,b, a\nd,pass,pass,fail")
  expect parse(text, two_tests()) fails csv.ParseError { .. }
}

test "whatever quotes its lines have, accepted results have a drive for each line but the first" {
  (line_end, line_count) = (each("\n", "\r\n", "\r"), each(2, 3, 4))
  var files: List<List<Text>> = [[]]
  for at in 0..line_count {
    serials: List<Text> = ["d{at}", "\"d{at}", "d{at}\"", "\"d{at}\"", "\"", "\" "]
    lines = serials.flat_map(serial => ["{serial},a,b", "{serial},pass,fail"])
    files = files.flat_map(file => lines.map(line => file + [line]))
  }

  tests = two_tests()
  for file in files {
    text = "{file[..line_count - 1].join(line_end)}\n{file[line_count - 1]}\n"
    drives = parse(text, tests) catch _ { continue }
    expect (text, drives) == (text, List.filled(line_count - 1, Drive { failed: [1] }))
  }
}
