#!/bin/sh
# Tests the output and exit codes of the built program, $PROGRAM. It runs in an empty folder.
set -eu

. "$(dirname "$0")/expect.sh"

cat > tests.csv <<END
test,minutes,celsius,after
hot,10,45,
scan,20,25,
END
cat > results.csv <<END
drive,hot,scan
d1,fail,fail
d2,pass,pass
END

expect_exit 0 "$PROGRAM" tests.csv results.csv --heating 0.5 --cooling 1
expect_text out 'Use the new order. It saves 0.33 slot hours (20 min, 20.0%)'

expect_exit 0 "$PROGRAM" tests.csv results.csv --heating 0 --cooling 0
expect_text out 'Keep the old order.'

expect_exit 2 "$PROGRAM" tests.csv missing --heating 0 --cooling 0
expect_text err 'no such file or folder'

if [ -c /dev/full ]; then
  expect_exit 3 sh -c '"$PROGRAM" tests.csv results.csv --heating 0 --cooling 0 > /dev/full'
  expect_text err 'the report is incomplete'
fi

# Without the folder that has the C module, the runtime stops the program before it starts.
cp "$PROGRAM" alone
expect_exit 2 ./alone tests.csv results.csv --heating 0 --cooling 0
expect_equal "$(cat out)" ''
expect_text err '.foreign along with the program'

expect_exit 0 "$PROGRAM" --help
expect_text out usage
