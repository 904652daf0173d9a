// Why count_survivors counts the drives that pass each set of tests.
part of exact_search

spec fn is_apart(set: Int, other: Int) -> Bool {
  is_set(set) and is_set(other) and (set & other) == 0
}

spec fn passes(drive: Drive, set: Int) -> Bool { is_apart(bits_of(drive.failed), set) }

spec fn survivors_of(trial: Trial, set: Int) -> Int {
  trial.drives.count(drive => passes(drive, set))
}

// A drive that fails the set `failed` passes all of `set`, and fails every other test from `free`
// on.
spec fn is_tallied(failed: Int, test_count: Int, set: Int, free: Int) -> Bool {
  0 <= free <= test_count <= max_tests
    and is_apart(failed, set)
    and (failed | set) >> free == ((1 << test_count) - 1) >> free
}

// What count_survivors has for `set` once it has gone through the first `free` tests.
spec fn tally(drives: [Drive], test_count: Int, set: Int, free: Int) -> Int {
  drives.count(drive => is_tallied(bits_of(drive.failed), test_count, set, free))
}

proof fn tallied_at_first(failed: Int, test_count: Int, set: Int) {
  require 0 <= test_count <= max_tests, is_set(failed), is_set(set), failed < 1 << test_count
  claim is_tallied(failed, test_count, set, 0)
    == (set == (((1 << test_count) - 1) ^ failed)) by bits
}

proof fn tallied_at_last(failed: Int, test_count: Int, set: Int) {
  require 0 <= test_count <= max_tests,
    is_set(failed),
    is_set(set),
    failed < 1 << test_count,
    set < 1 << test_count
  claim is_tallied(failed, test_count, set, test_count) == is_apart(failed, set) by bits
}

proof fn tallied_in_between(failed: Int, test_count: Int, set: Int, id: Int) {
  require 0 <= id < test_count <= max_tests, is_set(failed), is_set(set)
  claim is_tallied(failed, test_count, set, id + 1)
    == (is_tallied(failed, test_count, set, id)
      or not has_test(set, id) and is_tallied(failed, test_count, with_test(set, id), id)) by bits
  claim has_test(set, id)
    or not is_tallied(failed, test_count, set, id)
    or not is_tallied(failed, test_count, with_test(set, id), id) by bits
}

proof fn tally_starts_at_passed_set(drives: [Drive], drive: Drive, test_count: Int) {
  require 0 <= test_count <= max_tests, every id in drive.failed { id < test_count }
  claim every set in 0..1 << test_count {
    tally(drives + [drive], test_count, set, 0)
      == tally(drives, test_count, set, 0)
        + Int(set == (((1 << test_count) - 1) ^ bits_of(drive.failed)))
  } by {
    bits_are_members(drive.failed, test_count, 0)
    tallied_at_first(bits_of(drive.failed), test_count, set)
  }
}

proof fn tally_frees_a_test(drives: [Drive], test_count: Int, set: Int, id: Int) {
  require 0 <= id < test_count <= max_tests, is_set(set)
  claim tally(drives, test_count, set, id + 1)
    == tally(drives, test_count, set, id)
      + if has_test(set, id) { 0 } else { tally(drives, test_count, with_test(set, id), id) }

  if drives.last() is some(last) {
    tally_frees_a_test(drives[..drives.size - 1], test_count, set, id)
    tallied_in_between(bits_of(last.failed), test_count, set, id)
  }
}

proof fn tally_ends_at_survivors(trial: Trial, set: Int) {
  require is_searchable(trial), 0 <= set < 1 << trial.tests.size
  claim tally(trial.drives, trial.tests.size, set, trial.tests.size) == survivors_of(trial, set)

  prove every drive in trial.drives {
    is_tallied(bits_of(drive.failed), trial.tests.size, set, trial.tests.size) == passes(drive, set)
  } by {
    bits_are_members(drive.failed, trial.tests.size, 0)
    tallied_at_last(bits_of(drive.failed), trial.tests.size, set)
  }
}
