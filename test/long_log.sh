#!/bin/sh
# Runs the built program on a long log of a simulated hand, whose true intentions are known.
set -eu

rounds=${ROUNDS:-5000}

# Each round has four attempts in eight presses, among 200 targets. The hand slips by up to 10 px,
# and its slow double-clicks take up to 800 ms.
awk -v rounds="$rounds" '
  function between(low, high) { return low + int(rand() * (high - low + 1)) }
  function emit(wait, event) { now += wait; printf "%.0f %s\n", now, event }
  function approach(  id, step) {
    id = between(0, 199)
    x = id % 20 * 90 + 24
    y = int(id / 20) * 90 + 24
    now += 3000
    for (step = 20; step > 0; step--) emit(16, "move " (x - 10 * step) " " (y + between(-4, 4)))
  }
  function press(wait, slip) {
    emit(wait, "down left " x " " y)
    emit(150, "up left " (x + slip) " " y)
  }
  BEGIN {
    srand(1)
    print "drag-distance 4\ndouble-click-delay 500\ndouble-click-distance 16"
    for (id = 0; id < 200; id++) {
      emit(0, "target icon" id " " (id % 20 * 90) " " (int(id / 20) * 90) " 48 48")
    }
    for (round = 0; round < rounds; round++) {
      approach(); press(100, between(5, 10)); press(1200, 0)
      approach(); press(100, 0); press(between(400, 650), 0); press(1000, 0); press(200, 0)
      approach(); press(100, between(40, 300))
      approach()
      emit(100, "down right " x " " y); emit(100, "up right " x " " y)
    }
  }
' > long.log

expect_line() { grep -qE -- "$2" "$1" || { echo "expected '$2' in:"; head -20 "$1"; exit 1; }; }

"$PROGRAM" recommend long.log > advice
tr -d , < advice > plain
expect_line plain "^$((rounds * 8)) presses in $((rounds * 4)) attempts"
expect_line plain '^Change to a drag distance of 10 px and a double-click delay of 800 ms'
expect_line plain "^Helps $((rounds * 2)) attempts"
expect_line plain '^Harms 0 attempts'

"$PROGRAM" attempts - < long.log > listing
for meant in click double-click drag 'right- or middle-click'; do
  [ "$(grep -c "guess  *$meant icon" listing)" = "$rounds" ] || { echo "misread: $meant"; exit 1; }
done

"$PROGRAM" replay long.log --drag-distance 300 > tried
[ "$(grep -c 'guess  *drag icon' tried)" = "$rounds" ] || { echo "a drag isn't listed"; exit 1; }

"$PROGRAM" replay long.log --drag-distance 300 --rows 3 > short
[ "$(grep -c 'guess  *drag icon' short)" = 3 ] || { echo "the drags aren't cut to 3"; exit 1; }

[ "$(sed '/^Harms/q' short)" = "$(sed '/^Harms/q' tried)" ] || { echo "a count changed"; exit 1; }
tr -d , < short > plain
expect_line plain "^And $((rounds - 3)) more\.$"
