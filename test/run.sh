#!/bin/sh
# Tests the output and exit codes of the built program, $PROGRAM. It runs in an empty folder.
set -eu

. "$(dirname "$0")/expect.sh"

cat > tests.csv <<END
test,minutes,celsius,after
hot,10,45,
scan,20,25,
END
cat > results.csv <<END
drive,hot,scan
d1,fail,fail
d2,pass,pass
END

expect_exit 0 "$PROGRAM" tests.csv results.csv --heating 0.5 --cooling 1
expect_text out 'Use the new order. It saves 0.33 slot hours (20 min, 20.0%)'

expect_exit 0 "$PROGRAM" tests.csv results.csv --heating 0 --cooling 0
expect_text out 'Keep the old order.'

expect_exit 2 "$PROGRAM" tests.csv missing --heating 0 --cooling 0
expect_text err 'no such file or folder'

if [ -c /dev/full ]; then
  expect_exit 3 sh -c '"$PROGRAM" tests.csv results.csv --heating 0 --cooling 0 > /dev/full'
  expect_text err 'the report is incomplete'
fi

# No path or link lets --save replace an input.
save() { "$PROGRAM" tests.csv results.csv --heating 0.5 --cooling 1 --save "$@"; }
inputs=$(cat tests.csv results.csv)
mkdir folder
ln -s .. folder/up
for file in tests.csv results.csv; do
  ln -s "../$file" "folder/soft-$file"
  ln "$file" "hard-$file"
  for path in "$PWD/$file" "folder/../$file" "folder/up/$file" "folder/soft-$file" "hard-$file"; do
    expect_exit 2 save "$path"
    expect_text err "$file"
    expect_equal "$(cat out tests.csv results.csv)" "$inputs"
  done
done

# A link to the floor's order stays a link.
printf 'test\nhot\nscan\n' > folder/order.csv
ln -s folder/order.csv order.csv
expect_exit 0 save order.csv --current order.csv
expect_text out 'Move "scan" to the start.'
expect_equal "$(readlink order.csv) $(cat folder/order.csv)" "$(printf 'folder/order.csv test\nscan\nhot')"

ln -s loop loop
mkfifo pipe
for path in folder . nowhere/order.csv tests.csv/order.csv loop pipe; do
  expect_exit 3 save "$path"
  expect_equal "$(cat out)" ''
  expect_text err "the order wasn't saved"
done

# Without the folder that has the C module, the runtime stops the program before it starts.
cp "$PROGRAM" alone
expect_exit 2 ./alone tests.csv results.csv --heating 0 --cooling 0
expect_equal "$(cat out)" ''
expect_text err '.foreign along with the program'

expect_exit 0 "$PROGRAM" --help
expect_text out usage
