#!/bin/sh
# Tests the output and exit codes of the built program, $PROGRAM. It runs in an empty folder.
set -eu

# Runs a command, saves what it prints in the files out and err, and checks its exit code.
expect_exit() {
  expected_code=$1
  shift
  code=0
  "$@" > out 2> err || code=$?
  if [ "$code" != "$expected_code" ]; then
    echo "$*: expected exit code $expected_code, but got $code: $(cat err)"
    exit 1
  fi
}

expect_text() {
  grep -qF -- "$2" "$1" || { echo "expected '$2' in $1, but got: $(cat "$1")"; exit 1; }
}

cat > tests.csv <<END
test,minutes,celsius,after
hot,10,45,
scan,20,25,
END
cat > results.csv <<END
drive,hot,scan
d1,fail,fail
d2,pass,pass
END

expect_exit 0 "$PROGRAM" tests.csv results.csv --heating 0.5 --cooling 1
expect_text out 'Use the new order. It saves 0.33 slot hours (20 min, 20.0%)'

expect_exit 0 "$PROGRAM" tests.csv results.csv --heating 0 --cooling 0
expect_text out 'Keep the old order.'

expect_exit 2 "$PROGRAM" tests.csv missing --heating 0 --cooling 0
expect_text err 'no such file or folder'

if [ -c /dev/full ]; then
  expect_exit 3 sh -c '"$PROGRAM" tests.csv results.csv --heating 0 --cooling 0 > /dev/full'
  expect_text err 'the report is incomplete'
fi

expect_exit 0 "$PROGRAM" --help
expect_text out usage
