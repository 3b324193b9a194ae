#!/bin/sh
# Runs the built program, $PROGRAM, on the example, in an empty folder.
set -eu
example=$(dirname "$0")/../example

expect_exit() {
  expected=$1
  shift
  code=0
  "$PROGRAM" "$@" || code=$?
  [ "$code" = "$expected" ] || { echo "$*: expected exit code $expected, but got $code" >&2; exit 1; }
}

expect_exit 1 "$example/rooms.csv" "$example/events.csv" --out new > printed
diff -r "$example/converted" new
diff printed new/report.txt

# An empty folder will do, but a second run leaves it as it is.
mkdir empty
expect_exit 1 --out empty "$example/rooms.csv" "$example/events.csv" > printed
head -n 1 "$example/events.csv" > no-events.csv
expect_exit 3 --out empty "$example/rooms.csv" no-events.csv 2> errors
diff -r "$example/converted" empty

# A folder has to be given by its own name.
mkdir unused
ln -s unused link
expect_exit 3 --out link "$example/rooms.csv" "$example/events.csv" 2> errors
grep -q 'give a new or empty folder by its own name' errors
expect_exit 3 --out unused/. "$example/rooms.csv" "$example/events.csv" 2> errors
rmdir unused

# A report that's lost doesn't pass for one that was read.
if [ -w /dev/full ]; then
  expect_exit 3 "$example/rooms.csv" "$example/events.csv" > /dev/full 2> errors
  grep -q 'the report is incomplete' errors
  expect_exit 3 "$example/rooms.csv" "$example/events.csv" --out saved > /dev/full 2> errors
  diff -r "$example/converted" saved
fi
