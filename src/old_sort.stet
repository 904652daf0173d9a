// The order that the old C module gives. old_sort.c answers the port by calling legacy/rank.c.
import glue
import tasks
import ./suite { TestId, has_each_test_once }
import ./trial { Trial }

pub port OldSort {
  // `durations` are in thousandths of a minute. `results` has a row for each drive and a column for
  // each test, with 1 for a failure. Returns the tests' positions, best first.
  rank(durations: [Int], results: [u8]) readonly -> List<Int> fails glue.LibraryError
}

// The module's answer left out a test, repeated one or made one up.
pub data WrongRanking {}

// The module's process ended before it answered.
pub data Crashed {}

// Ranks the tests by failures caught per minute. The module knows nothing of prerequisites.
pub fn ranking(trial: Trial) -> List<TestId> {
  claim if succeeds { has_each_test_once(trial.tests, result) }

  test_count = trial.tests.size
  var results = List.filled(trial.drives.size * test_count, u8(0))
  for row, drive in trial.drives {
    for id in drive.failed { results[row * test_count + id] = 1 }
  }

  // A crash in C is a panic here. Only the call is isolated, so our bugs aren't blamed on it.
  durations = trial.tests.map(test => test.minutes.units)
  answer = tasks.isolated(() => OldSort.rank(durations, results)) catch tasks.StopReport(_) {
    fail Crashed {}
  }

  if answer.sorted() != List.filled_by(test_count, id => Int(id)) { fail WrongRanking {} }
  answer.map(id => TestId(id))
}
