// Whole reports on what a press outside practice is guessed to mean.
import server/scenarios
import ../samples { Desk, press }
import ./tool { expect_output, home }

test "clicks that wobble past the slip limit, and work, call for no change" with scenarios {
  log = Desk { ..home, drag_distance: 20 }.log([
    press(1000, 110, slip: 15, held: 150),
    press(10_000, 310, slip: 14, held: 150),
  ])
  expect_output("recommend -", log, """
    2 presses in 2 attempts (0 from practice, 2 guessed).
    There's no practice in this log, so all of this rests on guesses.

    Keep the current settings.

                           Current  Recommended
    drag distance            20 px        20 px
    double-click delay      500 ms       500 ms
    double-click distance    16 px        16 px
    works first time             2            2
    needs a retry                0            0
    doesn't work                 0            0
    score                        6            6

    Helps 0 attempts.
    Harms 0 attempts.

    """)
}

test "a far wobble is a click only if it's brief, is no drag and stays on its target"
    with scenarios {
  log = Desk { ..home, drag_distance: 20 }.log([
    press(1000, 110, slip: 20, held: 600),
    press(10_000, 110, slip: 15, held: 601),
    press(20_000, 140, slip: 15, held: 150),
    press(30_000, 110, slip: 21, held: 150),
  ])
  expect_output("attempts -", log, """
    4 presses in 4 attempts (0 from practice, 4 guessed).
    A guessed click moves up to 12 px in up to 600 ms. A guessed double-click takes up to 900 ms.

    Line    Time  Source  Meant       Now               What happened
       6  0:01.0  guess   click mail  works first time  clicked
       8  0:10.0  guess   drag mail   doesn't work      clicked
      10  0:20.0  guess   drag mail   doesn't work      slid off
      12  0:30.0  guess   drag mail   works first time  dragged 21 px

    """)
}

test "clicks on a page aren't misses of a popup that opens afterward" with scenarios {
  log = Desk { ..home, icons: [] }.log([
    "0 target page 0 0 800 600",
    "0 target mail 900 100 48 48",
    "1000 ask double-click mail",
    press(2000, 920),
    press(2700, 920),
    "3000 done",
    press(10_000, 300, y: 300),
    press(10_650, 300, y: 300),
    "10800 target popup 305 305 80 24",
    press(12_000, 330, y: 315),
  ])
  expect_output("recommend -", log, """
    5 presses in 4 attempts (1 from practice, 3 guessed).

    Keep the current settings.

                           Current  Recommended
    drag distance             4 px         4 px
    double-click delay      500 ms       500 ms
    double-click distance    16 px        16 px
    works first time             3            3
    needs a retry                0            0
    doesn't work                 1            1
    score                        9            9

    Helps 0 attempts.
    Harms 0 attempts.

    Still wouldn't work:
    Line    Time  Source    Meant              Now           What happened
       7  0:02.0  practice  double-click mail  doesn't work  clicked, clicked after 700 ms

    """)
}

test "a drag that would be blocked is listed, though another button was held through it"
    with scenarios {
  events = [
    "0 down left 120 120",
    "50 down middle 120 120",
    "900 up left 200 120",
    press(9000, 320, slip: 8, held: 900),
    "20000 up middle 328 120",
  ]
  expect_output("replay - --drag-distance 10", home.log(events), """
    3 presses in 2 attempts (0 from practice, 2 guessed).

                           Current   Tried
    drag distance             4 px   10 px
    double-click delay      500 ms  500 ms
    double-click distance    16 px   16 px
    works first time             2       1
    needs a retry                0       0
    doesn't work                 0       1
    score                        6       3

    Helps 0 attempts.
    Harms 1 attempt (0 from practice, 1 guessed).

    Deliberate actions that would be blocked:
    Line    Time  Source  Meant        Now               Spared by keeping  What happened
       9  0:09.0  guess   drag photos  works first time  drag distance      dragged 8 px

    """)
}

test "a miss is part of the click or drag after it, and a stray of the click around it"
    with scenarios {
  log = home.log([
    "1000 move 20 120",
    "1200 move 60 120",
    press(1450, 95),
    press(2200, 120),
    "10000 down left 320 120",
    press(10_020, 320, held: 30, button: "right"),
    "10100 up left 320 120",
    press(20_000, 320, button: "right"),
    press(30_000, 600),
    press(40_000, 295),
    press(40_800, 320, slip: 200, held: 900),
  ])
  expect_output("attempts -", "# A short morning\n" + log, """
    8 presses in 5 attempts (0 from practice, 5 guessed).
    A guessed click moves up to 12 px in up to 600 ms. A guessed double-click takes up to 900 ms.

    Line    Time  Source  Meant                          Now               What happened
       9  0:01.4  guess   click mail                     needs a retry     approached for 450 ms, missed, clicked
      13  0:10.0  guess   click photos                   works first time  clicked, stray right button
      17  0:20.0  guess   right- or middle-click photos  works first time  right-clicked
      19  0:30.0  guess   click (background)             works first time  clicked
      21  0:40.0  guess   drag photos                    needs a retry     missed, dragged 200 px

    """)
}
