// These tests run the real main on a simulated machine.
import server/scenarios { CommandResult, run_command, start_command }
import ./cases/tool { expect_output, home, morning, with_tool }
import ./samples { Desk, press }

const morning_attempts: Str = embed "../test/morning-attempts.txt"
const morning_replay: Str = embed "../test/morning-replay.txt"
const morning_recommend: Str = embed "../test/morning-recommend.txt"

test "recommend gives the example's settings, and lists the drag that they block" with scenarios {
  with_tool(() => {
    expect run_command("recommend morning.log") == CommandResult { stdout: morning_recommend }
  })
}

test "recommend says when there's little to go on, or nothing to gain" with scenarios {
  steady = Desk {}.log([press(0, 120)])
  costly = Desk {}.log([
    press(0, 320, slip: 8, held: 900),
    press(5000, 120, slip: 10),
    press(9000, 120, slip: 10),
  ])
  with_tool(() => {
    expect run_command("recommend -", input: Desk {}.log([]))
      == CommandResult { stdout: "The log has no presses, so keep the current settings.\n" }
    expect run_command("recommend -", input: steady).stdout.starts_with("""
      1 press in 1 attempt (0 from practice, 1 guessed).
      There's no practice in this log, so all of this rests on guesses.

      Keep the current settings.
      """)
    expect run_command("recommend -", input: costly).stdout
      .ends_with("\nTo harm nothing, keep the current settings.\n")
  })
}

test "attempts lists the example's attempts, from a file or standard input" with scenarios {
  with_tool(() => {
    expect run_command("attempts morning.log") == CommandResult { stdout: morning_attempts }
    expect run_command("attempts -", input: morning) == CommandResult { stdout: morning_attempts }
  })
}

test "replay lists what the chosen settings would block" with scenarios {
  with_tool(() => {
    expect run_command("replay morning.log --drag-distance 40 --double-click-delay 1000")
      == CommandResult { stdout: morning_replay }
    expect run_command("replay morning.log").stdout.contains("Helps 0 attempts.\nHarms 0 attempts.")
    expect run_command("replay morning.log --drag-distance -1").exit_code == 2
  })
}

test "replay tries a double-click distance" with scenarios {
  events = ["0 ask double-click mail", press(1000, 110), press(1300, 127)]
  expect_output("replay - --double-click-distance 17", home.log(events), """
    2 presses in 1 attempt (1 from practice, 0 guessed).

                           Current   Tried
    drag distance             4 px    4 px
    double-click delay      500 ms  500 ms
    double-click distance    16 px   17 px
    works first time             0       1
    needs a retry                0       0
    doesn't work                 1       0
    score                        0       3

    Helps 1 attempt (1 from practice, 0 guessed).
    Harms 0 attempts.

    """)
}

test "replay lists an attempt that would need a retry" with scenarios {
  log = Desk {}.log(["0 ask drag photo", press(0, 320, slip: 8), press(900, 320, slip: 16)])
  with_tool(() => {
    expect run_command("replay - --drag-distance 8", input: log).stdout.ends_with("""
      Harms 1 attempt (1 from practice, 0 guessed).

      Would now need a retry:
      Line    Time  Source    Meant       Now               Spared by keeping  What happened
         8  0:00.0  practice  drag photo  works first time  drag distance      dragged 8 px, dragged 16 px

      """)
  })
}

test "a log that can't be read or understood is refused" with scenarios {
  with_tool(() => {
    expect run_command("attempts -", input: "{morning}200000 move 5\n")
      == CommandResult { exit_code: 1, stderr: "meant: line 92: expected `TIME move X Y`\n" }
    expect run_command("attempts x")
      == CommandResult { exit_code: 2, stderr: "meant: \"x\": no such file or folder\n" }
  })
}

test "one bad line anywhere in a log stops every command" with scenarios {
  command = each("recommend -", "attempts -", "replay -")
  at = each(0, 40, 91)
  var lines = morning.lines()
  lines.insert(at, "drag-distance")
  stderr = "meant: line {at + 1}: expected `drag-distance NUMBER`\n"
  with_tool(() => {
    expect run_command(command, input: lines.join("\n")) == CommandResult { exit_code: 1, stderr }
  })
}

test "a target's name can't control the terminal" with scenarios {
  log = morning.replace("mail", "\x1b[2J")
  with_tool(() => {
    listing = run_command("attempts -", input: log).stdout
    expect listing.contains("click \u{fffd}[2J") and not listing.contains("\x1b")
  })
}

test "a reader that goes away ends the tool with 141" with scenarios {
  with_tool(() => {
    process = start_command("attempts morning.log")
    process.close_output()
    expect process.wait_for_exit(1m) == 141
  })
}

test "the largest times, positions and settings are handled" with scenarios {
  most = 1 << 56
  log = """
    drag-distance {most}
    double-click-delay {most}
    double-click-distance {most}
    0 target corner -2147483648 -2147483648 4294967296 1
    0 ask double-click corner
    0 down left -2147483648 -2147483648
    {most} up left 2147483647 2147483647
    {most} down left 2147483647 -2147483648
    """
  ends = "0,{most}"
  command = each(
    "recommend -",
    "recommend - --drag-distance {ends} --double-click-delay {ends} --double-click-distance {ends}",
    "attempts -",
    "replay - --drag-distance 0",
  )
  with_tool(() => {
    run = run_command(command, input: log)
    expect run.exit_code == 0 and run.stdout.starts_with("2 presses in 1 attempt")
  })
}

// His clicks slip, and his double-clicks are slow and land apart. Two clicks and a nudge follow.
const three_troubles = Desk { ..home, double_click_distance: 4, icons: ["mail"] }.log([
  "0 target next 300 100 90 32",
  "0 target volume 300 300 16 24",
  "1000 ask click mail",
  press(2000, 120, slip: 9),
  "5000 ask click mail",
  press(6000, 120, slip: 6),
  "9000 ask click mail",
  press(10_000, 120, slip: 8),
  "13000 ask double-click mail",
  press(14_000, 120),
  press(14_680, 130),
  "17000 ask double-click mail",
  press(18_000, 120),
  press(18_700, 120, y: 129),
  "21000 ask double-click mail",
  press(22_000, 120),
  press(22_660, 111),
  "25000 ask double-click mail",
  press(26_000, 120),
  press(26_560, 124),
  "28000 done",
  press(40_000, 320, y: 110),
  press(40_650, 327, y: 110),
  press(50_000, 305, slip: 7, held: 800, y: 310),
])

test "attempts says how far away a second click landed" with scenarios {
  expect_output("attempts -", three_troubles, """
    14 presses in 10 attempts (7 from practice, 3 guessed).
    A guessed click moves up to 12 px in up to 600 ms. A guessed double-click takes up to 1020 ms.

    Line    Time  Source    Meant              Now               What happened
       8  0:02.0  practice  click mail         doesn't work      dragged 9 px
      11  0:06.0  practice  click mail         doesn't work      dragged 6 px
      14  0:10.0  practice  click mail         doesn't work      dragged 8 px
      17  0:14.0  practice  double-click mail  doesn't work      clicked, clicked after 680 ms and 10 px away
      22  0:18.0  practice  double-click mail  doesn't work      clicked, clicked after 700 ms and 9 px away
      27  0:22.0  practice  double-click mail  doesn't work      clicked, clicked after 660 ms and 9 px away
      32  0:26.0  practice  double-click mail  doesn't work      clicked, clicked after 560 ms
      37  0:40.0  guess     click next         works first time  clicked
      39  0:40.6  guess     click next         works first time  clicked
      41  0:50.0  guess     drag volume        works first time  dragged 7 px

    """)
}

const wide_double_clicks = Desk { ..home, icons: ["mail"] }.log([
  "1000 ask double-click mail",
  press(2000, 120),
  press(2450, 130),
  "5000 ask double-click mail",
  press(6000, 120),
  press(6400, 129),
  press(7500, 120),
  press(7800, 128),
  "9000 ask double-click mail",
  press(10_000, 120),
  press(10_300, 122),
  "11000 done",
])

test "replay says which setting to keep, or that no single one would do" with scenarios {
  expect_output(
    "replay - --double-click-delay 400 --double-click-distance 8",
    wide_double_clicks,
    """
      8 presses in 3 attempts (3 from practice, 0 guessed).

                             Current   Tried
      drag distance             4 px    4 px
      double-click delay      500 ms  400 ms
      double-click distance    16 px    8 px
      works first time             3       1
      needs a retry                0       1
      doesn't work                 0       1
      score                        9       5

      Helps 0 attempts.
      Harms 2 attempts (2 from practice, 0 guessed).

      Deliberate actions that would be blocked:
      Line    Time  Source    Meant              Now               Spared by keeping  What happened
         6  0:02.0  practice  double-click mail  works first time  no single setting  double-clicked

      Would now need a retry:
      Line    Time  Source    Meant              Now               Spared by keeping      What happened
        11  0:06.0  practice  double-click mail  works first time  double-click distance  double-clicked, double-clicked

      """,
  )
}

test "recommend changes all three settings, and says which to keep for each blocked action"
    with scenarios {
  expect_output("recommend -", three_troubles, """
    14 presses in 10 attempts (7 from practice, 3 guessed).

    Change to a drag distance of 9 px, a double-click delay of 700 ms and a double-click distance of 12 px.

                           Current  Recommended
    drag distance             4 px         9 px
    double-click delay      500 ms       700 ms
    double-click distance     4 px        12 px
    works first time             3            7
    needs a retry                0            0
    doesn't work                 7            3
    score                        9           21

    Helps 7 attempts (7 from practice, 0 guessed).
    Harms 3 attempts (0 from practice, 3 guessed).

    Deliberate actions that would be blocked:
    Line    Time  Source  Meant        Now               Spared by keeping                            What happened
      37  0:40.0  guess   click next   works first time  double-click delay or double-click distance  clicked
      39  0:40.6  guess   click next   works first time  double-click delay or double-click distance  clicked
      41  0:50.0  guess   drag volume  works first time  drag distance                                dragged 7 px

    To harm nothing, use a drag distance of 6 px, a double-click delay of 600 ms and a double-click distance of 4 px.
    That helps 2 attempts (2 from practice, 0 guessed).

    """)
}

const far_second_clicks = Desk { ..home, double_click_distance: 4, icons: ["mail"] }.log([
  "1000 ask double-click mail",
  press(2000, 120),
  press(2300, 127, y: 122),
  "5000 ask double-click mail",
  press(6000, 120),
  press(6350, 118, y: 130),
  "9000 ask double-click mail",
  press(10_000, 120),
  press(10_300, 124, y: 116),
  "11000 done",
])

test "recommend widens the double-click distance where no delay would help" with scenarios {
  expect_output("recommend -", far_second_clicks, """
    6 presses in 3 attempts (3 from practice, 0 guessed).

    Change to a double-click distance of 12 px.

                           Current  Recommended
    drag distance             4 px         4 px
    double-click delay      500 ms       500 ms
    double-click distance     4 px        12 px
    works first time             1            3
    needs a retry                0            0
    doesn't work                 2            0
    score                        3            9

    Helps 2 attempts (2 from practice, 0 guessed).
    Harms 0 attempts.

    """)
}

test "recommend keeps to what his desktop offers" with scenarios {
  command = "recommend - --drag-distance keep --double-click-delay 230-600,900 "
    + "--double-click-distance 6,20"
  expect_output(command, three_troubles, """
    14 presses in 10 attempts (7 from practice, 3 guessed).

    Change to a double-click delay of 900 ms and a double-click distance of 20 px.

                           Current  Recommended
    drag distance             4 px         4 px
    double-click delay      500 ms       900 ms
    double-click distance     4 px        20 px
    works first time             3            5
    needs a retry                0            0
    doesn't work                 7            5
    score                        9           15

    Helps 4 attempts (4 from practice, 0 guessed).
    Harms 2 attempts (0 from practice, 2 guessed).

    Deliberate actions that would be blocked:
    Line    Time  Source  Meant       Now               Spared by keeping                            What happened
      37  0:40.0  guess   click next  works first time  double-click delay or double-click distance  clicked
      39  0:40.6  guess   click next  works first time  double-click delay or double-click distance  clicked

    Still wouldn't work:
    Line    Time  Source    Meant       Now           What happened
       8  0:02.0  practice  click mail  doesn't work  dragged 9 px
      11  0:06.0  practice  click mail  doesn't work  dragged 6 px
      14  0:10.0  practice  click mail  doesn't work  dragged 8 px

    To harm nothing, use a double-click delay of 580 ms and a double-click distance of 4 px.
    That helps 1 attempt (1 from practice, 0 guessed).

    """)
}

test "recommend keeps the current settings if nothing on offer helps" with scenarios {
  expect_output("recommend - --double-click-distance 2-6", far_second_clicks, """
    6 presses in 3 attempts (3 from practice, 0 guessed).

    Keep the current settings.

                           Current  Recommended
    drag distance             4 px         4 px
    double-click delay      500 ms       500 ms
    double-click distance     4 px         4 px
    works first time             1            1
    needs a retry                0            0
    doesn't work                 2            2
    score                        3            3

    Helps 0 attempts.
    Harms 0 attempts.

    Still wouldn't work:
    Line    Time  Source    Meant              Now           What happened
       6  0:02.0  practice  double-click mail  doesn't work  clicked, clicked after 300 ms and 7 px away
      11  0:06.0  practice  double-click mail  doesn't work  clicked, clicked after 350 ms and 10 px away

    """)
}

// One more pixel of either distance, or 50 ms more, would each make one of his tries work.
const three_near_misses = Desk { ..home, double_click_distance: 4, icons: ["mail"] }.log([
  "1000 ask double-click mail",
  press(2000, 90),
  press(3000, 120),
  press(3550, 120),
  press(6000, 120),
  press(6300, 125),
  press(9000, 120, slip: 5),
  press(9300, 120),
  "10000 done",
])

test "a tie goes to the smaller drag distance, and then the shorter delay" with scenarios {
  expect_output("recommend - --double-click-distance 1-100", three_near_misses, """
    7 presses in 1 attempt (1 from practice, 0 guessed).

    Change to a double-click distance of 5 px.

                           Current  Recommended
    drag distance             4 px         4 px
    double-click delay      500 ms       500 ms
    double-click distance     4 px         5 px
    works first time             0            0
    needs a retry                0            1
    doesn't work                 1            0
    score                        0            2

    Helps 1 attempt (1 from practice, 0 guessed).
    Harms 0 attempts.

    """)
}

test "wrong values are refused by their option's name, whatever the log is" with scenarios {
  option = each("--drag-distance", "--double-click-delay", "--double-click-distance")
  (values, reason) = each(
    ("900-200", "has the range 900-200, which goes backward"),
    ("0-5000", "has more than 100 different values"),
    ("72057594037927937", "has the value 72057594037927937, which is too large"),
    ("-1", "takes `keep`, or whole numbers and ranges such as `200-600,900`"),
  )
  input = each(far_second_clicks, "not a log")
  with_tool(() => {
    expect run_command("recommend - {option} {values}", input: input)
      == CommandResult { exit_code: 2, stderr: "meant: {option} {reason}\n" }
  })
}
