#!/bin/sh
# Tests the output and exit codes of the built program, $PROGRAM. It runs in an empty folder.
set -eu

# Runs a command, saves what it prints in the files out and err, and checks its exit code.
expect_exit() {
  expected_code=$1
  shift
  code=0
  "$@" > out 2> err || code=$?
  if [ "$code" != "$expected_code" ]; then
    echo "$*: expected exit code $expected_code, but got $code: $(cat err)"
    exit 1
  fi
}

expect_text() {
  grep -qF -- "$2" "$1" || { echo "expected '$2' in $1, but got: $(cat "$1")"; exit 1; }
}

# Checks how many of a file's lines match a pattern.
expect_count() {
  count=$(grep -c -- "$2" "$1" || true)
  [ "$count" = "$3" ] || { echo "expected $3 lines with '$2' in $1, but got $count"; exit 1; }
}

printf 'units in\nwidth: 2.50 ±.01\n' > plate
expect_exit 0 "$PROGRAM" plate
expect_text out '63.25 to 63.75'

# Nothing limits how many sizes and fits a drawing has.
awk 'BEGIN {
  print "units in"
  for (n = 1; n <= 200000; n++) print "s" n ": " n ".50"
  for (n = 2; n <= 200000; n++) print "fit s" n - 1 " in s" n
}' > large
expect_exit 0 "$PROGRAM" large
expect_count out 'implied' 200000
expect_count out ' clearance$' 199999

expect_exit 0 "$PROGRAM" large --redraw
mv out redrawn
expect_count redrawn '±\| -' 200000
expect_exit 0 "$PROGRAM" redrawn
expect_count out ' clearance$' 199999

expect_exit 0 "$PROGRAM" large --redraw --centered
mv out centered
expect_count centered '±' 200000
expect_exit 0 "$PROGRAM" centered
expect_count out ' clearance$' 199999

printf 'units in\nwidth: wide\n' > mistaken
expect_exit 1 "$PROGRAM" mistaken
expect_text err 'mistaken:2: expected a size'

expect_exit 2 "$PROGRAM" missing
expect_text err 'no such file or folder'

if [ -w /dev/full ]; then
  expect_exit 3 sh -c '"$PROGRAM" plate > /dev/full'
  expect_text err 'the output is incomplete'
fi

expect_exit 0 "$PROGRAM" --help
expect_text out usage
