// Damages one byte of a small trial, and compares the outcome with the plain reader's. Drawn
// damages go through the whole command, and every possible one goes through just the parsers.
import server/scenarios { CommandResult, run_command }
import ./main { Files, results_csv, tests_csv, usual_arguments, with_files }
import ./plain_reader
import ./plan { Plan }
import ./report
import ./results_file
import ./suite { Test }
import ./tests_file
import ./trial { Drive, Slot, Trial }

const skipping_results_csv = "drive,spin,hot,scan\nd1,fail,skip,skip\nd2,pass,pass,fail\n"

type Damage = cut | drop | change(u8) | insert(u8)

// The two files, with one of them damaged at one byte.
fn damaged_files(
  has_skips: Bool,
  is_in_tests: Bool,
  position: Int,
  damage: Damage,
) -> (List<u8>, List<u8>) {
  var tests = copy tests_csv.bytes
  var results = copy (if has_skips { skipping_results_csv } else { results_csv }).bytes
  edit file = if is_in_tests { tests } else { results }
  at = position % file.size
  match damage {
    :cut => file.truncate(at)
    :drop => _ = file.remove(at)
    :change(byte) => file[at] = byte
    :insert(byte) => file.insert(at, byte)
  }

  (tests, results)
}

fn read_plainly(tests_bytes: [u8], results_bytes: [u8]) -> Trial? {
  tests = try plain_reader.read_tests(tests_bytes)
  drives = try plain_reader.read_results(results_bytes, tests)
  Trial { tests, drives, slot: Slot { room: 25, heating: 0.5, cooling: 1 } }
}

test "a damaged file gives the report for what it now says, or a refusal" (
  has_skips: Bool,
  is_in_tests: Bool,
  position: u16,
  damage: Damage,
) with scenarios {
  (tests_bytes, results_bytes) = damaged_files(has_skips, is_in_tests, position, damage)
  expected = read_plainly(tests_bytes, results_bytes).map(trial => report.render(Plan.of(trial)))

  with_files(Files { tests: tests_bytes, results: results_bytes }, () => {
    result = run_command(usual_arguments)
    if expected is some(stdout) {
      expect result == CommandResult { stdout }
    } else {
      expect result.exit_code == 2 and result.stdout == ""
      expect ["tests.csv", "results.csv"].any(name => result.stderr.starts_with("sooner: {name}: "))
    }
  })
}

fn parse(tests_bytes: [u8], results_bytes: [u8]) -> (List<Test>, List<Drive>)? {
  tests = tests_file.parse(try tests_bytes.utf8()) catch _ { return none }
  drives = results_file.parse(try results_bytes.utf8(), tests) catch _ { return none }
  (tests, drives)
}

// Few of the drawn damages above leave a valid file, so this tries every one.
test "every damage to one byte is read as it's written, or refused" {
  var damages: List<Damage> = [:cut, :drop]
  for byte in 0..256 { damages += [:change(u8(byte)), :insert(u8(byte))] }

  (has_skips, is_in_tests) = (each(true, false), each(true, false))
  position = each(0..max(tests_csv.size, max(results_csv.size, skipping_results_csv.size)))
  for damage in damages {
    (tests_bytes, results_bytes) = damaged_files(has_skips, is_in_tests, position, damage)
    expected = read_plainly(tests_bytes, results_bytes).map(trial => (trial.tests, trial.drives))
    expect (damage, parse(tests_bytes, results_bytes)) == (damage, expected)
  }
}
