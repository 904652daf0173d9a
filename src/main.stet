// sooner TESTS RESULTS --heating MINUTES --cooling MINUTES [--room CELSIUS]
//   [--current FILE] [--moves N] [--save FILE]
//
// Prints the old order of the factory's tests beside a new one, and says which to use.
import cli
import glue
import io
import system
import ./move_limit { MoveLimit }
import ./old_sort
import ./order_file
import ./plan { Plan, Request }
import ./report
import ./results_file
import ./suite { Celsius, Test, TestId, can_run }
import ./tests_file
import ./trial { MinutesPerDegree, Slot, Trial }

// Reorders factory tests so that bad drives leave their slots early.
data Options {
  tests: cli.File,  // a CSV file with the columns test, minutes, celsius and after
  results: cli.File,  // a CSV file with each drive's serial number, then pass, fail or skip by test
  heating: MinutesPerDegree,  // how long a slot takes to heat by one degree
  cooling: MinutesPerDegree,  // how long a slot takes to cool by one degree
  room: Celsius = 25,  // the temperature at which drives are loaded and unloaded
  current: cli.File?,  // a CSV file with the order that the floor runs now, under the heading test
  moves: MoveLimit?,  // the most tests that may be moved from their places in the old order
  save: cli.File?,  // where to write the recommended order, in the form that --current reads
}

Options is cli.Cli {
  tests as "TESTS",
  results as "RESULTS",
  heating as "--heating MINUTES",
  cooling as "--cooling MINUTES",
  room as "--room CELSIUS",
  current as "--current FILE",
  moves as "--moves N",
  save as "--save FILE"
}

table Trouble | exit_code: u8 {
  old_module  | 1
  bad_input   | 2
  lost_output | 3
}

data Failure { trouble: Trouble, message: Text }

fn bad_input(message: Str) -> Failure { Failure { trouble: :bad_input, message } }

fn old_module_failed(reason: Str) -> Failure {
  Failure { trouble: :old_module, message: "the old C module failed: {reason}" }
}

fn not_saved(error: io.Error) -> Failure {
  outcome = if error.may_be_partly_done { "may or may not be saved" } else { "wasn't saved" }
  Failure { trouble: :lost_output, message: "the order {outcome}: {error.unquoted()}" }
}

fn read_text(file: cli.File) -> Text {
  io.read_text(file.path()) catch e { fail bad_input("{e.unquoted()}") }
}

fn read_trial(options: Options) -> Trial {
  claim if succeeds { result.is_valid() }
  claim if succeeds {
    every drive in result.drives { drive.has_harmless_skips(result.tests) }
  }

  (tests_text, results_text) = (read_text(options.tests), read_text(options.results))
  tests = tests_file.parse(tests_text) catch e { fail bad_input("{options.tests}: {e}") }
  drives = results_file.parse(results_text, tests) catch e {
    fail bad_input("{options.results}: {e}")
  }

  slot = Slot { room: options.room, heating: options.heating, cooling: options.cooling }
  Trial { tests, drives, slot }
}

fn read_current(options: Options, tests: [Test]) -> List<TestId>? {
  claim if succeeds and result is some(order) { can_run(tests, order) }

  file = try options.current
  text = read_text(file)
  order_file.parse(text, tests) catch e { fail bad_input("{file}: {e}") }
}

fn refuse_saving_over_trial(options: Options) {
  target = options.save else return
  for (role, file) in [("tests", options.tests), ("results", options.results)] {
    is_same = io.is_same_file(target.path(), file.path()) catch e { fail not_saved(e) }
    if is_same {
      fail bad_input("{target}: --save can't replace the {role} file, {file}")
    }
  }
}

fn run(options: Options) {
  // Only the recommended order is saved, and never over the trial's files.
  claim before order_file.save(_, tests, order) {
    refuse_saving_over_trial(options) returned _
      and any Plan.of(_, _) returned made {
        tests == made.comparison.trial.tests and order == made.comparison.recommended_order()
      }
  }

  claim never uses files except [read_text, io.is_same_file, order_file.save]

  // There's no report unless the order was saved.
  claim before report.render(_) { options.save is none or order_file.save returned _ }

  supplied = read_trial(options)
  request = Request { current: read_current(options, supplied.tests), move_limit: options.moves }
  refuse_saving_over_trial(options)
  made = Plan.of(supplied, request) catch e {
    fail match e {
      plan.TooLarge(_) => bad_input("the times or temperatures are too large to add up")
      old_sort.WrongRanking(_) => old_module_failed("it didn't rank each test exactly once")
      old_sort.Crashed(_) => old_module_failed("it crashed")
      glue.LibraryError(error) => old_module_failed(error.message)
    }
  }

  if options.save is some(file) {
    order = made.comparison.recommended_order()
    order_file.save(file.path(), supplied.tests, order) catch e { fail not_saved(e) }
  }

  io.with_stdout(add => add(report.render(made))) catch e {
    fail Failure { trouble: :lost_output, message: "the report is incomplete: {e}" }
  }
}

fn main() -> u8 {
  options = cli.read<Options>("sooner") catch e { return cli.report(e) }
  run(options) catch failure {
    return io.report(failure.trouble.exit_code, "sooner: {system.unquoted_line(failure.message)}")
  }

  0
}
