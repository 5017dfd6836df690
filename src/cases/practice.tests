// Whole reports on practice: what it teaches about his hand, which press is the drag that he was
// asked for, and a task that runs on.
import server/scenarios
import ../samples { Desk, press }
import ./tool { expect_output, home, wide }

test "one fling in practice doesn't hide his real drags" with scenarios {
  events = [
    "0 ask click mail",
    press(1000, 110, slip: 60),
    "3000 done",
    press(10_000, 310, slip: 40, held: 400),
    press(20_000, 310, slip: 50, held: 400),
  ]
  expect_output("recommend -", wide.log(events), """
    3 presses in 3 attempts (1 from practice, 2 guessed).

    Keep the current settings.

                           Current  Recommended
    drag distance             4 px         4 px
    double-click delay      500 ms       500 ms
    double-click distance    16 px        16 px
    works first time             2            2
    needs a retry                0            0
    doesn't work                 1            1
    score                        6            6

    Helps 0 attempts.
    Harms 0 attempts.

    Still wouldn't work:
    Line    Time  Source    Meant       Now           What happened
       7  0:01.0  practice  click mail  doesn't work  dragged 60 px

    """)
}

test "two slips in practice raise the slip limit, and one double-click leaves the pace alone"
    with scenarios {
  events = [
    "0 ask click mail",
    press(1000, 110, slip: 60),
    "3000 ask double-click photos",
    press(4000, 310, slip: 10),
    press(5000, 310),
    "6000 done",
    press(10_000, 310, slip: 15, held: 400),
    press(20_000, 310, slip: 16, held: 400),
  ]
  expect_output("attempts -", wide.log(events), """
    5 presses in 4 attempts (2 from practice, 2 guessed).
    A guessed click moves up to 15 px in up to 600 ms. A guessed double-click takes up to 900 ms.

    Line    Time  Source    Meant                Now               What happened
       7  0:01.0  practice  click mail           doesn't work      dragged 60 px
      10  0:04.0  practice  double-click photos  doesn't work      dragged 10 px, clicked
      15  0:10.0  guess     click photos         doesn't work      dragged 15 px
      17  0:20.0  guess     drag photos          works first time  dragged 16 px

    """)
}

test "a practice drag that never happened doesn't make drags of his slips" with scenarios {
  log = Desk { ..home, icons: ["mail"] }.log([
    "0 target letter 100 300 48 48",
    "1000 ask drag letter",
    press(2000, 120, slip: 4, held: 200, y: 320),
    "3000 done",
    press(10_000, 120, slip: 6, held: 150),
    press(20_000, 120, slip: 7, held: 150),
    press(30_000, 120, slip: 8, held: 150),
  ])
  expect_output("recommend -", log, """
    4 presses in 4 attempts (1 from practice, 3 guessed).

    Change to a drag distance of 8 px.

                           Current  Recommended
    drag distance             4 px         8 px
    double-click delay      500 ms       500 ms
    double-click distance    16 px        16 px
    works first time             0            3
    needs a retry                0            0
    doesn't work                 4            1
    score                        0            9

    Helps 3 attempts (0 from practice, 3 guessed).
    Harms 0 attempts.

    Still wouldn't work:
    Line    Time  Source    Meant        Now           What happened
       7  0:02.0  practice  drag letter  doesn't work  clicked

    """)
}

test "a wobble before the drag that he was asked for is no reason to lower the distance"
    with scenarios {
  events = [
    "0 ask drag mail",
    press(1000, 110, slip: 2),
    press(2000, 110, slip: 80, held: 1000),
    "4000 done",
  ]
  expect_output("recommend -", wide.log(events), """
    2 presses in 1 attempt (1 from practice, 0 guessed).

    Keep the current settings.

                           Current  Recommended
    drag distance             4 px         4 px
    double-click delay      500 ms       500 ms
    double-click distance    16 px        16 px
    works first time             0            0
    needs a retry                1            1
    doesn't work                 0            0
    score                        2            2

    Helps 0 attempts.
    Harms 0 attempts.

    """)
}

test "the drag that he was asked for goes at least half as far as his longest try" with scenarios {
  events = [
    "0 ask drag mail",
    press(1000, 110, slip: 39, held: 800),
    press(5000, 110, slip: 80, held: 1000),
    "7000 ask drag mail",
    press(8000, 110, slip: 40, held: 800),
    press(12_000, 110, slip: 80, held: 1000),
    "14000 done",
  ]
  expect_output("attempts -", wide.log(events), """
    4 presses in 2 attempts (2 from practice, 0 guessed).
    A guessed click moves up to 12 px in up to 600 ms. A guessed double-click takes up to 900 ms.

    Line    Time  Source    Meant      Now               What happened
       7  0:01.0  practice  drag mail  needs a retry     dragged 39 px, dragged 80 px
      12  0:08.0  practice  drag mail  works first time  dragged 40 px, dragged 80 px

    """)
}

test "the drag that he was asked for goes more than 3 px, whatever the distance" with scenarios {
  events = [
    "0 ask drag mail",
    press(1000, 110, slip: 3),
    "2000 ask drag photos",
    press(3000, 310, slip: 4),
    "4000 done",
  ]
  expect_output("replay - --drag-distance 1 --double-click-delay 500", wide.log(events), """
    2 presses in 2 attempts (2 from practice, 0 guessed).

                           Current   Tried
    drag distance             4 px    1 px
    double-click delay      500 ms  500 ms
    double-click distance    16 px   16 px
    works first time             0       1
    needs a retry                0       0
    doesn't work                 2       1
    score                        0       3

    Helps 1 attempt (1 from practice, 0 guessed).
    Harms 0 attempts.

    Still wouldn't work:
    Line    Time  Source    Meant      Now           What happened
       7  0:01.0  practice  drag mail  doesn't work  clicked

    """)
}

test "a task whose done line may be missing is pointed out" with scenarios {
  events = [
    "0 ask click photos",
    press(1000, 310, slip: 8),
    press(31_000, 310),
    "40000 ask click mail",
    press(41_000, 110),
    press(71_001, 310, slip: 7, held: 999),
  ]
  expect_output("recommend -", wide.log(events), """
    4 presses in 2 attempts (2 from practice, 0 guessed).
    The task on line 11 runs for more than 30 s. Check that its done line isn't missing.

    Change to a drag distance of 8 px.

                           Current  Recommended
    drag distance             4 px         8 px
    double-click delay      500 ms       500 ms
    double-click distance    16 px        16 px
    works first time             1            2
    needs a retry                1            0
    doesn't work                 0            0
    score                        5            6

    Helps 1 attempt (1 from practice, 0 guessed).
    Harms 0 attempts.

    """)
}

test "a drop doesn't count while another target covers its destination" with scenarios {
  log = home.log([
    "0 target bin -200 100 48 48",
    "0 target popup -220 80 100 100",
    "1000 ask drag photos bin",
    press(2000, 320, slip: -500, held: 900),
    "3000 gone popup",
    press(4000, 320, slip: -500, held: 900),
    "6000 done",
  ])
  expect_output("attempts -", log, """
    2 presses in 1 attempt (1 from practice, 0 guessed).
    A guessed click moves up to 12 px in up to 600 ms. A guessed double-click takes up to 900 ms.

    Line    Time  Source    Meant                 Now            What happened
       9  0:02.0  practice  drag photos onto bin  needs a retry  dragged 500 px, dragged 500 px

    """)
}
