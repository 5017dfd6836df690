// Whole reports on the drags that put an icon back.
import server/scenarios
import ../samples { press }
import ./tool { expect_output, home, wide }

test "recommend says when he could still fling an icon, but no longer put it back" with scenarios {
  events = [
    press(1000, 130, slip: 20),
    "1100 target mail 120 100 48 48",
    press(2500, 150, slip: -14, held: 900),
    "3400 target mail 106 100 48 48",
    "9000 ask click photos",
    press(9000, 310, slip: 14),
  ]
  expect_output("recommend -", home.log(events), """
    3 presses in 2 attempts (1 from practice, 1 guessed).

    Change to a drag distance of 14 px.

                           Current  Recommended
    drag distance             4 px        14 px
    double-click delay      500 ms       500 ms
    double-click distance    16 px        16 px
    works first time             0            1
    needs a retry                0            0
    doesn't work                 2            1
    score                        0            3

    Helps 1 attempt (1 from practice, 0 guessed).
    Harms 0 attempts.

    Would still be dragged, but putting it back would be blocked:
    Line    Time  Source  Meant       Now           What happened
       6  0:01.0  guess   click mail  doesn't work  dragged 20 px, put it back

    Still wouldn't work:
    Line    Time  Source  Meant       Now           What happened
       6  0:01.0  guess   click mail  doesn't work  dragged 20 px, put it back

    """)
}

test "being unable to put an icon back is no help, and blocks the click after it" with scenarios {
  events = [
    press(1000, 110, slip: 20),
    press(2000, 130, slip: -14, held: 900),
    press(10_000, 310, slip: 20),
    press(11_000, 330, slip: -14, held: 900),
    press(13_000, 316),
  ]
  expect_output("replay - --drag-distance 14 --double-click-delay 500", wide.log(events), """
    5 presses in 2 attempts (0 from practice, 2 guessed).

                           Current   Tried
    drag distance             4 px   14 px
    double-click delay      500 ms  500 ms
    double-click distance    16 px   16 px
    works first time             0       0
    needs a retry                1       0
    doesn't work                 1       2
    score                        2       0

    Helps 0 attempts.
    Harms 1 attempt (0 from practice, 1 guessed).

    Deliberate actions that would be blocked:
    Line    Time  Source  Meant         Now            Spared by keeping  What happened
      10  0:10.0  guess   click photos  needs a retry  drag distance      dragged 20 px, put it back, clicked

    Would still be dragged, but putting it back would be blocked:
    Line    Time  Source  Meant         Now            What happened
       6  0:01.0  guess   click mail    doesn't work   dragged 20 px, put it back
      10  0:10.0  guess   click photos  needs a retry  dragged 20 px, put it back, clicked

    Still wouldn't work:
    Line    Time  Source  Meant       Now           What happened
       6  0:01.0  guess   click mail  doesn't work  dragged 20 px, put it back

    """)
}

test "recommend passes over a distance at which he could fling an icon but not put it back"
    with scenarios {
  events = [
    "0 ask click photos",
    press(1000, 310, slip: 14),
    press(2000, 324),
    "3000 done",
    press(10_000, 185, slip: 20),
    "10100 target mail 120 100 96 48",
    press(11_000, 205, slip: -14, held: 900),
    "11900 target mail 106 100 96 48",
    press(13_000, 191),
  ]
  expect_output("recommend -", wide.log(events), """
    5 presses in 2 attempts (1 from practice, 1 guessed).

    Change to a drag distance of 20 px.

                           Current  Recommended
    drag distance             4 px        20 px
    double-click delay      500 ms       500 ms
    double-click distance    16 px        16 px
    works first time             0            1
    needs a retry                2            1
    doesn't work                 0            0
    score                        4            5

    Helps 1 attempt (1 from practice, 0 guessed).
    Harms 0 attempts.

    """)
}

test "recommend sees a put-back in practice, though he was slow to react" with scenarios {
  log = home.log([
    "1000 ask click photos",
    press(2000, 320, slip: 14, held: 200),
    "5000 ask click mail",
    press(6000, 140, slip: 20, held: 200),
    "6200 target mail 120 100 48 48",
    press(8700, 160, slip: -14, held: 900),
    "9600 target mail 106 100 48 48",
    press(10_500, 130),
    "11000 done",
  ])
  expect_output("recommend -", log, """
    4 presses in 2 attempts (2 from practice, 0 guessed).

    Change to a drag distance of 20 px.

                           Current  Recommended
    drag distance             4 px        20 px
    double-click delay      500 ms       500 ms
    double-click distance    16 px        16 px
    works first time             0            1
    needs a retry                1            1
    doesn't work                 1            0
    score                        2            5

    Helps 1 attempt (1 from practice, 0 guessed).
    Harms 0 attempts.

    """)
}

test "a put-back in practice is listed after a slow drag, a wander or a bounce" with scenarios {
  log = home.log([
    "1000 ask click mail",
    press(2000, 120, slip: 20, held: 700),
    "2700 target mail 120 100 48 48",
    "3000 move 290 120",
    press(4000, 140, slip: -14, held: 900),
    "4900 target mail 106 100 48 48",
    press(6000, 130),
    "10000 ask click photos",
    press(11_000, 320, slip: 20, held: 200),
    "11200 target photos 320 100 48 48",
    press(11_220, 340, held: 30),
    press(12_500, 340, slip: -14, held: 900),
    "13400 target photos 306 100 48 48",
    "15000 done",
  ])
  expect_output("replay - --drag-distance 14", log, """
    6 presses in 2 attempts (2 from practice, 0 guessed).

                           Current   Tried
    drag distance             4 px   14 px
    double-click delay      500 ms  500 ms
    double-click distance    16 px   16 px
    works first time             0       0
    needs a retry                2       1
    doesn't work                 0       1
    score                        4       2

    Helps 0 attempts.
    Harms 1 attempt (1 from practice, 0 guessed).

    Deliberate actions that would be blocked:
    Line    Time  Source    Meant       Now            Spared by keeping  What happened
       7  0:02.0  practice  click mail  needs a retry  drag distance      dragged 20 px, put it back, clicked

    Would still be dragged, but putting it back would be blocked:
    Line    Time  Source    Meant         Now            What happened
       7  0:02.0  practice  click mail    needs a retry  dragged 20 px, put it back, clicked
      17  0:11.0  practice  click photos  needs a retry  dragged 20 px, bounced, put it back

    """)
}

test "a put-back is listed, though the cure of two bounces leaves it out" with scenarios {
  log = home.log([
    "0 ask double-click mail",
    press(1000, 110, slip: 20),
    press(1120, 130, held: 30),
    press(1170, 110, held: 30),
    press(4000, 130, slip: -14, held: 900),
    "6000 done",
  ])
  expect_output("replay - --drag-distance 14 --double-click-distance 20", log, """
    4 presses in 1 attempt (1 from practice, 0 guessed).

                           Current   Tried
    drag distance             4 px   14 px
    double-click delay      500 ms  500 ms
    double-click distance    16 px   20 px
    works first time             0       0
    needs a retry                0       1
    doesn't work                 1       0
    score                        0       2

    Helps 1 attempt (1 from practice, 0 guessed).
    Harms 0 attempts.

    Would still be dragged, but putting it back would be blocked:
    Line    Time  Source    Meant              Now           What happened
       7  0:01.0  practice  double-click mail  doesn't work  dragged 20 px, bounced, bounced, put it back

    """)
}
