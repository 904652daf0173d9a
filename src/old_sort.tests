// These tests call the real C code, unless they set its answer.
import ./samples { at_room, random_trial, trial_of }

test "tests are ranked by failures per minute, even if they catch the same drives" {
  trial = trial_of([at_room(10), at_room(11), at_room(10)], [[1, 2], [1, 2], [0]])
  expect ranking(trial) == [2, 1, 0]
}

test "tests that tie keep their order" {
  trial = trial_of([at_room(5), at_room(0.3), at_room(0.1), at_room(1)], [[1], [1], [1, 2]])
  expect ranking(trial) == [1, 2, 0, 3]
}

test "no test is ranked above one with a higher rate" (seed: u32) {
  trial = random_trial(seed, 9)
  ranked = ranking(trial)
  failures = ranked.map(id => trial.drives.count(drive => drive.failed.has(id)))
  times = ranked.map(id => trial.tests[id].minutes.units)
  for at in 1..9 {
    expect failures[at - 1] * times[at] >= failures[at] * times[at - 1]
  }
}

test "an answer that isn't a ranking of the tests is refused" {
  answers: List<List<Int>> = [[], [0], [0, 0], [0, 2], [-1, 0], [0, 1, 1]]
  for answer in answers {
    OldSort.rank.answer_next(answer)
    expect ranking(trial_of([at_room(1), at_room(2)], [[0]])) fails WrongRanking {}
  }
}

test "the C side refuses results of the wrong shape" {
  expect OldSort.rank([1, 1], [0, 0, 0]) fails glue.LibraryError { .. }
  expect OldSort.rank([], []) fails glue.LibraryError { .. }
}
