#!/bin/sh
# Tests the output and exit codes of the built program, $PROGRAM. It runs in an empty folder.
set -eu

# Runs a command, saves what it prints in the files out and err, and checks its exit code.
expect_exit() {
  expected_code=$1
  shift
  code=0
  "$@" > out 2> err || code=$?
  if [ "$code" != "$expected_code" ]; then
    echo "$*: expected exit code $expected_code, but got $code: $(cat err)"
    exit 1
  fi
}

expect_text() {
  grep -qF -- "$2" "$1" || { echo "expected '$2' in $1, but got: $(cat "$1")"; exit 1; }
}

echo '1 move 5' > bad.log
expect_exit 1 "$PROGRAM" attempts bad.log
expect_text err 'line 1: expected'

expect_exit 2 "$PROGRAM" attempts missing
expect_text err 'no such file or folder'

if [ -w /dev/full ]; then
  printf 'drag-distance 4\ndouble-click-delay 500\ndouble-click-distance 16\n' > empty.log
  expect_exit 3 sh -c '"$PROGRAM" recommend empty.log > /dev/full'
  expect_text err 'the output is incomplete'
fi

expect_exit 0 "$PROGRAM" --help
expect_text out usage
