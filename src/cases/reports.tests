// Whole reports on what the comparison and each list of attempts say.
import server/scenarios { run_command }
import ../samples { Desk, press }
import ./tool { expect_output, home, three_troubles, with_tool }

test "attempts says how far away a second click landed" with scenarios {
  expect_output("attempts -", three_troubles, """
    14 presses in 10 attempts (7 from practice, 3 guessed).
    A guessed click moves up to 12 px in up to 600 ms. A guessed double-click takes up to 1020 ms.

    Line    Time  Source    Meant              Now               What happened
       8  0:02.0  practice  click mail         doesn't work      dragged 9 px
      11  0:06.0  practice  click mail         doesn't work      dragged 6 px
      14  0:10.0  practice  click mail         doesn't work      dragged 8 px
      17  0:14.0  practice  double-click mail  doesn't work      clicked, clicked after 680 ms and 10 px away
      22  0:18.0  practice  double-click mail  doesn't work      clicked, clicked after 700 ms and 9 px away
      27  0:22.0  practice  double-click mail  doesn't work      clicked, clicked after 660 ms and 9 px away
      32  0:26.0  practice  double-click mail  doesn't work      clicked, clicked after 560 ms
      37  0:40.0  guess     click next         works first time  clicked
      39  0:40.6  guess     click next         works first time  clicked
      41  0:50.0  guess     drag volume        works first time  dragged 7 px

    """)
}

test "replay tries a double-click distance" with scenarios {
  events = ["0 ask double-click mail", press(1000, 110), press(1300, 127)]
  expect_output("replay - --double-click-distance 17", home.log(events), """
    2 presses in 1 attempt (1 from practice, 0 guessed).

                           Current   Tried
    drag distance             4 px    4 px
    double-click delay      500 ms  500 ms
    double-click distance    16 px   17 px
    works first time             0       1
    needs a retry                0       0
    doesn't work                 1       0
    score                        0       3

    Helps 1 attempt (1 from practice, 0 guessed).
    Harms 0 attempts.

    """)
}

test "replay lists an attempt that would need a retry" with scenarios {
  log = Desk {}.log(["0 ask drag photo", press(0, 320, slip: 8), press(900, 320, slip: 16)])
  with_tool(() => {
    expect run_command("replay - --drag-distance 8", input: log).stdout.ends_with("""
      Harms 1 attempt (1 from practice, 0 guessed).

      Would now need a retry:
      Line    Time  Source    Meant       Now               Spared by keeping  What happened
         8  0:00.0  practice  drag photo  works first time  drag distance      dragged 8 px, dragged 16 px

      """)
  })
}

const wide_double_clicks = Desk { ..home, icons: ["mail"] }.log([
  "1000 ask double-click mail",
  press(2000, 120),
  press(2450, 130),
  "5000 ask double-click mail",
  press(6000, 120),
  press(6400, 129),
  press(7500, 120),
  press(7800, 128),
  "9000 ask double-click mail",
  press(10_000, 120),
  press(10_300, 122),
  "11000 done",
])

test "replay says which setting to keep, or that no single one would do" with scenarios {
  expect_output(
    "replay - --double-click-delay 400 --double-click-distance 8",
    wide_double_clicks,
    """
      8 presses in 3 attempts (3 from practice, 0 guessed).

                             Current   Tried
      drag distance             4 px    4 px
      double-click delay      500 ms  400 ms
      double-click distance    16 px    8 px
      works first time             3       1
      needs a retry                0       1
      doesn't work                 0       1
      score                        9       5

      Helps 0 attempts.
      Harms 2 attempts (2 from practice, 0 guessed).

      Deliberate actions that would be blocked:
      Line    Time  Source    Meant              Now               Spared by keeping  What happened
         6  0:02.0  practice  double-click mail  works first time  no single setting  double-clicked

      Would now need a retry:
      Line    Time  Source    Meant              Now               Spared by keeping      What happened
        11  0:06.0  practice  double-click mail  works first time  double-click distance  double-clicked, double-clicked

      """,
  )
}
