#!/bin/sh
# Runs the built program on the largest offer: 100 values for each setting, none of them the log's
# own, which makes just over a million combinations.
set -eu

# Only the last value of each option mends the slip, and the slow double-click that lands apart.
cat > hand.log <<'LOG'
drag-distance 4
double-click-delay 500
double-click-distance 4
0 target window 0 0 900 900
0 ask click window
1000 down left 100 100
1100 up left 204 100
20000 ask double-click window
21000 down left 100 100
21100 up left 100 100
26500 down left 100 204
26600 up left 100 204
LOG

timeout 60 "$PROGRAM" recommend hand.log \
  --drag-distance 5-104 --double-click-delay 550-5500 --double-click-distance 5-104 > advice

expected='Change to a drag distance of 104 px, a double-click delay of 5500 ms'
expected="$expected and a double-click distance of 104 px."
grep -qxF "$expected" advice || { echo "expected '$expected' in:"; cat advice; exit 1; }
