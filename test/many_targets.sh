#!/bin/sh
# Runs the built program on logs in which targets pile up, as when each page covers the last one.
set -eu

# Writes a log that shows 600,000 targets, and then runs some awk for each of them, oldest first.
write_log() {
  awk '
    BEGIN {
      print "drag-distance 4\ndouble-click-delay 500\ndouble-click-distance 16"
      for (id = 0; id < 600000; id++) print "0 target link" id " 0 0 80 30"
      for (id = 0; id < 600000; id++) { '"$1"' }
      print "1 target last 0 0 80 30\n1 ask click last\n2 down left 5 5\n3 up left 5 5"
    }
  ' > many.log
}

# Each log takes about a second, or minutes if its lines look through the other targets.
expect_quick() {
  write_log "$1"
  timeout 30 "$PROGRAM" attempts many.log > listing || { echo "too slow, or failed: $1"; exit 1; }
  grep -q 'click last  works first time' listing || { echo "misread: $1"; exit 1; }
}

expect_quick ''
expect_quick 'print "1 target link" id " 10 10 80 30"'
expect_quick 'print "1 gone link" id'
expect_quick 'print "1 gone link" id "\n1 target link" id " 0 0 80 30"'
expect_quick 'print "1 ask click link" id'
