#!/bin/sh
# Tests what the user gets when the C module goes wrong, by building a copy of the program with
# faulty_rank.c in its place. It runs in an empty folder.
set -eu

project=$(dirname "$0")/..
. "$project/test/expect.sh"

cp -R "$project/src" "$project/legacy" "$project/package.stet" .
cp "$project/test/faulty_rank.c" legacy/rank.c
expect_exit 0 stet build src/main.stet --dev -o faulty

printf 'drive,a,b\nd1,pass,fail\n' > results.csv

run_with_fault() {
  printf 'test,minutes,celsius,after\na,%s,25,\nb,1,25,\n' "$1" > tests.csv
  ./faulty tests.csv results.csv --heating 1 --cooling 1
}

# After a crash, the runtime logs its own lines before ours.
expect_module_failure() {
  expect_exit 1 run_with_fault "$1"
  expect_equal "$(cat out)" ''
  expect_equal "$(tail -n 1 err)" "sooner: the old C module failed: $2"
}

expect_module_failure 1 'out of memory'
expect_module_failure 2 'it crashed'
expect_module_failure 3 'it crashed'
expect_module_failure 4 'it crashed'
expect_module_failure 5 "it didn't rank each test exactly once"
expect_module_failure 6 "it didn't rank each test exactly once"

# With the floor's order, the module isn't called.
printf 'test,minutes,celsius,after\na,2,25,\nb,1,25,\n' > tests.csv
printf 'test\na\nb\n' > order.csv
expect_exit 0 ./faulty tests.csv results.csv --heating 1 --cooling 1 --current order.csv

# When it crashes, nothing is saved.
expect_exit 1 ./faulty tests.csv results.csv --heating 1 --cooling 1 --save order.csv
expect_equal "$(cat order.csv)" "$(printf 'test\na\nb')"

# What the module prints stays out of the report.
expect_exit 0 run_with_fault 7
expect_equal "$(head -n 1 out)" 'Old order: by failures per minute'
expect_equal "$(cat err)" 'src/old_sort: chatter'
