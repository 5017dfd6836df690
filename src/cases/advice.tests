// Whole reports on which settings are recommended, by default or from the values that are offered.
import server/scenarios { CommandResult, run_command }
import ../samples { Desk, press }
import ./tool { expect_output, home, three_troubles, with_tool }

test "recommend says when there's little to go on, or nothing to gain" with scenarios {
  steady = Desk {}.log([press(0, 120)])
  costly = Desk {}.log([
    press(0, 320, slip: 8, held: 900),
    press(5000, 120, slip: 10),
    press(9000, 120, slip: 10),
  ])
  with_tool(() => {
    expect run_command("recommend -", input: Desk {}.log([]))
      == CommandResult { stdout: "The log has no presses, so keep the current settings.\n" }
    expect run_command("recommend -", input: steady).stdout.starts_with("""
      1 press in 1 attempt (0 from practice, 1 guessed).
      There's no practice in this log, so all of this rests on guesses.

      Keep the current settings.
      """)
    expect run_command("recommend -", input: costly).stdout
      .ends_with("\nTo harm nothing, keep the current settings.\n")
  })
}

test "recommend changes all three settings, and says which to keep for each blocked action"
    with scenarios {
  expect_output("recommend -", three_troubles, """
    14 presses in 10 attempts (7 from practice, 3 guessed).

    Change to a drag distance of 9 px, a double-click delay of 700 ms and a double-click distance of 12 px.

                           Current  Recommended
    drag distance             4 px         9 px
    double-click delay      500 ms       700 ms
    double-click distance     4 px        12 px
    works first time             3            7
    needs a retry                0            0
    doesn't work                 7            3
    score                        9           21

    Helps 7 attempts (7 from practice, 0 guessed).
    Harms 3 attempts (0 from practice, 3 guessed).

    Deliberate actions that would be blocked:
    Line    Time  Source  Meant        Now               Spared by keeping                            What happened
      37  0:40.0  guess   click next   works first time  double-click delay or double-click distance  clicked
      39  0:40.6  guess   click next   works first time  double-click delay or double-click distance  clicked
      41  0:50.0  guess   drag volume  works first time  drag distance                                dragged 7 px

    To harm nothing, use a drag distance of 6 px, a double-click delay of 600 ms and a double-click distance of 4 px.
    That helps 2 attempts (2 from practice, 0 guessed).

    """)
}

const far_second_clicks = Desk { ..home, double_click_distance: 4, icons: ["mail"] }.log([
  "1000 ask double-click mail",
  press(2000, 120),
  press(2300, 127, y: 122),
  "5000 ask double-click mail",
  press(6000, 120),
  press(6350, 118, y: 130),
  "9000 ask double-click mail",
  press(10_000, 120),
  press(10_300, 124, y: 116),
  "11000 done",
])

test "recommend widens the double-click distance where no delay would help" with scenarios {
  expect_output("recommend -", far_second_clicks, """
    6 presses in 3 attempts (3 from practice, 0 guessed).

    Change to a double-click distance of 12 px.

                           Current  Recommended
    drag distance             4 px         4 px
    double-click delay      500 ms       500 ms
    double-click distance     4 px        12 px
    works first time             1            3
    needs a retry                0            0
    doesn't work                 2            0
    score                        3            9

    Helps 2 attempts (2 from practice, 0 guessed).
    Harms 0 attempts.

    """)
}

// One more pixel of either distance, or 50 ms more, would each make one of his tries work.
const three_near_misses = Desk { ..home, double_click_distance: 4, icons: ["mail"] }.log([
  "1000 ask double-click mail",
  press(2000, 90),
  press(3000, 120),
  press(3550, 120),
  press(6000, 120),
  press(6300, 125),
  press(9000, 120, slip: 5),
  press(9300, 120),
  "10000 done",
])

test "a tie goes to the smaller drag distance, and then the shorter delay" with scenarios {
  expect_output("recommend - --double-click-distance 1-100", three_near_misses, """
    7 presses in 1 attempt (1 from practice, 0 guessed).

    Change to a double-click distance of 5 px.

                           Current  Recommended
    drag distance             4 px         4 px
    double-click delay      500 ms       500 ms
    double-click distance     4 px         5 px
    works first time             0            0
    needs a retry                0            1
    doesn't work                 1            0
    score                        0            2

    Helps 1 attempt (1 from practice, 0 guessed).
    Harms 0 attempts.

    """)
}

test "recommend keeps to what his desktop offers" with scenarios {
  command = "recommend - --drag-distance keep --double-click-delay 230-600,900 "
    + "--double-click-distance 6,20"
  expect_output(command, three_troubles, """
    14 presses in 10 attempts (7 from practice, 3 guessed).

    Change to a double-click delay of 900 ms and a double-click distance of 20 px.

                           Current  Recommended
    drag distance             4 px         4 px
    double-click delay      500 ms       900 ms
    double-click distance     4 px        20 px
    works first time             3            5
    needs a retry                0            0
    doesn't work                 7            5
    score                        9           15

    Helps 4 attempts (4 from practice, 0 guessed).
    Harms 2 attempts (0 from practice, 2 guessed).

    Deliberate actions that would be blocked:
    Line    Time  Source  Meant       Now               Spared by keeping                            What happened
      37  0:40.0  guess   click next  works first time  double-click delay or double-click distance  clicked
      39  0:40.6  guess   click next  works first time  double-click delay or double-click distance  clicked

    Still wouldn't work:
    Line    Time  Source    Meant       Now           What happened
       8  0:02.0  practice  click mail  doesn't work  dragged 9 px
      11  0:06.0  practice  click mail  doesn't work  dragged 6 px
      14  0:10.0  practice  click mail  doesn't work  dragged 8 px

    To harm nothing, use a double-click delay of 580 ms and a double-click distance of 4 px.
    That helps 1 attempt (1 from practice, 0 guessed).

    """)
}

test "recommend keeps the current settings if nothing on offer helps" with scenarios {
  expect_output("recommend - --double-click-distance 2-6", far_second_clicks, """
    6 presses in 3 attempts (3 from practice, 0 guessed).

    Keep the current settings.

                           Current  Recommended
    drag distance             4 px         4 px
    double-click delay      500 ms       500 ms
    double-click distance     4 px         4 px
    works first time             1            1
    needs a retry                0            0
    doesn't work                 2            2
    score                        3            3

    Helps 0 attempts.
    Harms 0 attempts.

    Still wouldn't work:
    Line    Time  Source    Meant              Now           What happened
       6  0:02.0  practice  double-click mail  doesn't work  clicked, clicked after 300 ms and 7 px away
      11  0:06.0  practice  double-click mail  doesn't work  clicked, clicked after 350 ms and 10 px away

    """)
}

test "wrong values are refused by their option's name, whatever the log is" with scenarios {
  option = each("--drag-distance", "--double-click-delay", "--double-click-distance")
  (values, reason) = each(
    ("900-200", "has the range 900-200, which goes backward"),
    ("0-5000", "has more than 100 different values"),
    ("72057594037927937", "has the value 72057594037927937, which is too large"),
    ("-1", "takes `keep`, or whole numbers and ranges such as `200-600,900`"),
  )
  input = each(far_second_clicks, "not a log")
  with_tool(() => {
    expect run_command("recommend - {option} {values}", input: input)
      == CommandResult { exit_code: 2, stderr: "meant: {option} {reason}\n" }
  })
}

test "recommend blocks a guessed drag to save two slips, and says how to harm nothing"
    with scenarios {
  log = home.log([
    press(1000, 320, slip: 8, held: 900),
    press(10_000, 120, slip: 10),
    press(20_000, 120, slip: 10),
  ])
  expect_output("recommend -", log, """
    3 presses in 3 attempts (0 from practice, 3 guessed).
    There's no practice in this log, so all of this rests on guesses.

    Change to a drag distance of 10 px.

                           Current  Recommended
    drag distance             4 px        10 px
    double-click delay      500 ms       500 ms
    double-click distance    16 px        16 px
    works first time             1            2
    needs a retry                0            0
    doesn't work                 2            1
    score                        3            6

    Helps 2 attempts (0 from practice, 2 guessed).
    Harms 1 attempt (0 from practice, 1 guessed).

    Deliberate actions that would be blocked:
    Line    Time  Source  Meant        Now               Spared by keeping  What happened
       6  0:01.0  guess   drag photos  works first time  drag distance      dragged 8 px

    To harm nothing, keep the current settings.

    """)
}

test "a log with moves but no presses calls for no change" with scenarios {
  log = home.log(["1000 move 50 50"])
  expect_output("recommend -", log, "The log has no presses, so keep the current settings.\n")
}
