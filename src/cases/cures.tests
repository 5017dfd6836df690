// Whole reports on cured slips and cured double-clicks, whose retries are left out of a replay.
import server/scenarios
import ../samples { press }
import ./tool { expect_output, home }

test "recommend cures a slip, though his retry came within the new delay" with scenarios {
  events = [
    "0 ask click mail",
    press(1000, 110, slip: 8),
    press(1700, 115),
    "5000 ask double-click photos",
    press(6000, 310),
    press(6800, 310),
  ]
  expect_output("recommend -", home.log(events), """
    4 presses in 2 attempts (2 from practice, 0 guessed).

    Change to a drag distance of 8 px and a double-click delay of 800 ms.

                           Current  Recommended
    drag distance             4 px         8 px
    double-click delay      500 ms       800 ms
    double-click distance    16 px        16 px
    works first time             0            2
    needs a retry                1            0
    doesn't work                 1            0
    score                        2            6

    Helps 2 attempts (2 from practice, 0 guessed).
    Harms 0 attempts.

    """)
}

test "replay doesn't call a cured slip blocked" with scenarios {
  events = [
    "0 ask click mail",
    press(1000, 110, slip: 8),
    press(1700, 115),
    "5000 ask double-click photos",
    press(6000, 310),
    press(6800, 310),
  ]
  expect_output("replay - --drag-distance 10 --double-click-delay 800", home.log(events), """
    4 presses in 2 attempts (2 from practice, 0 guessed).

                           Current   Tried
    drag distance             4 px   10 px
    double-click delay      500 ms  800 ms
    double-click distance    16 px   16 px
    works first time             0       2
    needs a retry                1       0
    doesn't work                 1       0
    score                        2       6

    Helps 2 attempts (2 from practice, 0 guessed).
    Harms 0 attempts.

    """)
}

test "a retry that's cured leaves out the retry after it" with scenarios {
  events = [press(1000, 110, slip: 9), press(1700, 112, slip: 6), press(2400, 115)]
  expect_output("replay - --drag-distance 6 --double-click-delay 800", home.log(events), """
    3 presses in 1 attempt (0 from practice, 1 guessed).

                           Current   Tried
    drag distance             4 px    6 px
    double-click delay      500 ms  800 ms
    double-click distance    16 px   16 px
    works first time             0       0
    needs a retry                1       1
    doesn't work                 0       0
    score                        2       2

    Helps 0 attempts.
    Harms 0 attempts.

    """)
}

test "a retry that's left out doesn't join the next attempt's click" with scenarios {
  events = [
    "0 ask click mail",
    press(1000, 110, slip: 8),
    press(1800, 115),
    "2000 ask click mail",
    press(2600, 115),
  ]
  expect_output("replay - --drag-distance 10 --double-click-delay 900", home.log(events), """
    3 presses in 2 attempts (2 from practice, 0 guessed).

                           Current   Tried
    drag distance             4 px   10 px
    double-click delay      500 ms  900 ms
    double-click distance    16 px   16 px
    works first time             1       2
    needs a retry                1       0
    doesn't work                 0       0
    score                        5       6

    Helps 1 attempt (1 from practice, 0 guessed).
    Harms 0 attempts.

    """)
}

test "a bounce within 50 ms still spoils a cured slip" with scenarios {
  events = [
    "0 ask click mail",
    press(1000, 110, slip: 8),
    press(1149, 118, held: 60),
    "4000 ask click mail",
    press(5000, 110, slip: 8),
    press(5150, 118, held: 60),
  ]
  expect_output("replay - --drag-distance 10 --double-click-delay 500", home.log(events), """
    4 presses in 2 attempts (2 from practice, 0 guessed).

                           Current   Tried
    drag distance             4 px   10 px
    double-click delay      500 ms  500 ms
    double-click distance    16 px   16 px
    works first time             0       1
    needs a retry                2       0
    doesn't work                 0       1
    score                        4       3

    Helps 1 attempt (1 from practice, 0 guessed).
    Harms 1 attempt (1 from practice, 0 guessed).

    Deliberate actions that would be blocked:
    Line    Time  Source    Meant       Now            Spared by keeping  What happened
       7  0:01.0  practice  click mail  needs a retry  drag distance      dragged 8 px, bounced

    """)
}

test "a slip that comes up outside its target still needs its retry" with scenarios {
  events = ["0 ask click mail", press(1000, 144, slip: 8), press(3000, 140)]
  expect_output("replay - --drag-distance 10 --double-click-delay 800", home.log(events), """
    2 presses in 1 attempt (1 from practice, 0 guessed).

                           Current   Tried
    drag distance             4 px   10 px
    double-click delay      500 ms  800 ms
    double-click distance    16 px   16 px
    works first time             0       0
    needs a retry                1       1
    doesn't work                 0       0
    score                        2       2

    Helps 0 attempts.
    Harms 0 attempts.

    """)
}

test "a slip that would finish a double-click still needs its retry" with scenarios {
  events = [
    "0 ask click mail",
    press(1000, 110),
    "1500 ask click mail",
    press(1700, 110, slip: 8),
    press(3500, 115),
  ]
  expect_output("replay - --drag-distance 10 --double-click-delay 800", home.log(events), """
    3 presses in 2 attempts (2 from practice, 0 guessed).

                           Current   Tried
    drag distance             4 px   10 px
    double-click delay      500 ms  800 ms
    double-click distance    16 px   16 px
    works first time             1       0
    needs a retry                1       1
    doesn't work                 0       1
    score                        5       2

    Helps 0 attempts.
    Harms 1 attempt (1 from practice, 0 guessed).

    Deliberate actions that would be blocked:
    Line    Time  Source    Meant       Now               Spared by keeping                    What happened
       7  0:01.0  practice  click mail  works first time  drag distance or double-click delay  clicked

    """)
}

test "two clicks that were each meant are still blocked, beside a guessed slip that's cured"
    with scenarios {
  events = [press(1000, 110), press(1700, 110), press(9000, 310, slip: 8), press(9700, 315)]
  expect_output("replay - --drag-distance 10 --double-click-delay 800", home.log(events), """
    4 presses in 3 attempts (0 from practice, 3 guessed).

                           Current   Tried
    drag distance             4 px   10 px
    double-click delay      500 ms  800 ms
    double-click distance    16 px   16 px
    works first time             2       1
    needs a retry                1       0
    doesn't work                 0       2
    score                        8       3

    Helps 1 attempt (0 from practice, 1 guessed).
    Harms 2 attempts (0 from practice, 2 guessed).

    Deliberate actions that would be blocked:
    Line    Time  Source  Meant       Now               Spared by keeping   What happened
       6  0:01.0  guess   click mail  works first time  double-click delay  clicked
       8  0:01.7  guess   click mail  works first time  double-click delay  clicked

    """)
}

test "recommend cures a slow double-click, though his retry would join the next click"
    with scenarios {
  log = home.log([
    "1000 ask double-click mail",
    press(2000, 120),
    press(2700, 120),
    press(3400, 120),
    "4000 ask click mail",
    press(4100, 120),
    "5000 done",
  ])
  expect_output("recommend -", log, """
    4 presses in 2 attempts (2 from practice, 0 guessed).

    Change to a double-click delay of 700 ms.

                           Current  Recommended
    drag distance             4 px         4 px
    double-click delay      500 ms       700 ms
    double-click distance    16 px        16 px
    works first time             1            2
    needs a retry                0            0
    doesn't work                 1            0
    score                        3            6

    Helps 1 attempt (1 from practice, 0 guessed).
    Harms 0 attempts.

    """)
}

test "a cured double-click leaves out its retry, but not a bounce" with scenarios {
  log = home.log([
    "1000 ask double-click mail",
    press(2000, 120, slip: 6),
    press(2400, 120),
    press(3400, 120),
    "4000 ask click mail",
    press(4100, 120),
    "10000 ask double-click photos",
    press(11_000, 320),
    press(11_700, 320),
    press(11_849, 320, held: 51),
    "12000 ask click photos",
    press(12_500, 320),
    "13000 done",
  ])
  expect_output("replay - --drag-distance 6 --double-click-delay 700", log, """
    8 presses in 4 attempts (4 from practice, 0 guessed).

                           Current   Tried
    drag distance             4 px    6 px
    double-click delay      500 ms  700 ms
    double-click distance    16 px   16 px
    works first time             2       3
    needs a retry                1       0
    doesn't work                 1       1
    score                        8       9

    Helps 2 attempts (2 from practice, 0 guessed).
    Harms 1 attempt (1 from practice, 0 guessed).

    Deliberate actions that would be blocked:
    Line    Time  Source    Meant         Now               Spared by keeping   What happened
      24  0:12.5  practice  click photos  works first time  double-click delay  clicked

    """)
}
