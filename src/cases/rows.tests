// Whole reports that --rows shortens.
import server/scenarios { CommandResult, run_command }
import ../samples { Desk, press }
import ./tool { expect_output, home, with_tool }

// The first of its events is on line 8.
const four_icons = Desk {
  double_click_distance: 4,
  icons: ["mail", "photos", "volume", "crossword-puzzles"],
  icon_width: 64,
  icon_height: 64,
}

const four_slow_double_clicks = four_icons.log([
  "10000 ask click mail",
  press(10_500, 132, slip: 8),
  "16000 done",
  "20000 ask double-click mail",
  press(20_500, 132),
  press(21_300, 132),
  "26000 done",
  "30000 ask double-click photos",
  press(30_500, 332),
  press(31_400, 332),
  "36000 done",
  "40000 ask double-click crossword-puzzles",
  press(40_500, 732),
  press(41_700, 732),
  "46000 done",
  "50000 ask double-click mail",
  press(50_500, 132),
  press(51_200, 132),
  "56000 done",
])

test "recommend shortens a list, and fits its columns to the rows that are shown" with scenarios {
  expect_output("recommend - --double-click-delay keep --rows 2", four_slow_double_clicks, """
    9 presses in 5 attempts (5 from practice, 0 guessed).

    Change to a drag distance of 8 px.

                           Current  Recommended
    drag distance             4 px         8 px
    double-click delay      500 ms       500 ms
    double-click distance     4 px         4 px
    works first time             0            1
    needs a retry                0            0
    doesn't work                 5            4
    score                        0            3

    Helps 1 attempt (1 from practice, 0 guessed).
    Harms 0 attempts.

    Still wouldn't work:
    Line    Time  Source    Meant                Now           What happened
      13  0:20.5  practice  double-click mail    doesn't work  clicked, clicked after 800 ms
      19  0:30.5  practice  double-click photos  doesn't work  clicked, clicked after 900 ms
    And 2 more.

    """)
}

test "a list with just as many rows as were asked for is whole" with scenarios {
  expect_output("recommend - --double-click-delay keep --rows 4", four_slow_double_clicks, """
    9 presses in 5 attempts (5 from practice, 0 guessed).

    Change to a drag distance of 8 px.

                           Current  Recommended
    drag distance             4 px         8 px
    double-click delay      500 ms       500 ms
    double-click distance     4 px         4 px
    works first time             0            1
    needs a retry                0            0
    doesn't work                 5            4
    score                        0            3

    Helps 1 attempt (1 from practice, 0 guessed).
    Harms 0 attempts.

    Still wouldn't work:
    Line    Time  Source    Meant                           Now           What happened
      13  0:20.5  practice  double-click mail               doesn't work  clicked, clicked after 800 ms
      19  0:30.5  practice  double-click photos             doesn't work  clicked, clicked after 900 ms
      25  0:40.5  practice  double-click crossword-puzzles  doesn't work  clicked, clicked after 1200 ms
      31  0:50.5  practice  double-click mail               doesn't work  clicked, clicked after 700 ms

    """)
}

const slips_and_a_nudge = four_icons.log([
  "10000 ask click mail",
  press(10_500, 132, slip: 6),
  "16000 done",
  "20000 ask click photos",
  press(20_500, 332, slip: 10),
  "26000 done",
  "30000 ask click mail",
  press(30_500, 132, slip: 9),
  "36000 done",
  press(40_500, 532, slip: 8, held: 1000),
  "50000 ask double-click mail",
  press(50_500, 132),
  press(51_300, 132),
  "56000 done",
  "60000 ask double-click photos",
  press(60_500, 332),
  press(61_400, 332),
  "66000 done",
  "70000 ask double-click mail",
  press(70_500, 132),
  press(71_200, 132),
  "76000 done",
])

test "the advice that harms nothing follows a shortened list" with scenarios {
  expect_output("recommend - --double-click-delay keep --rows 1", slips_and_a_nudge, """
    10 presses in 7 attempts (6 from practice, 1 guessed).

    Change to a drag distance of 10 px.

                           Current  Recommended
    drag distance             4 px        10 px
    double-click delay      500 ms       500 ms
    double-click distance     4 px         4 px
    works first time             1            3
    needs a retry                0            0
    doesn't work                 6            4
    score                        3            9

    Helps 3 attempts (3 from practice, 0 guessed).
    Harms 1 attempt (0 from practice, 1 guessed).

    Deliberate actions that would be blocked:
    Line    Time  Source  Meant        Now               Spared by keeping  What happened
      20  0:40.5  guess   drag volume  works first time  drag distance      dragged 8 px

    Still wouldn't work:
    Line    Time  Source    Meant              Now           What happened
      23  0:50.5  practice  double-click mail  doesn't work  clicked, clicked after 800 ms
    And 2 more.

    To harm nothing, use a drag distance of 6 px.
    That helps 1 attempt (1 from practice, 0 guessed).

    """)
}

test "recommend lists all that either suggestion would block, however few rows are asked for"
    with scenarios {
  // Curing the six slips blocks two nudges, and two drags that put an icon back.
  var events = List<Text>()
  for i in 0..2 {
    events.push(press(20_000 * i, 120, slip: 8, held: 900))
    events.push(press(20_000 * i + 10_000, 120, slip: 12))
    events.push(press(20_000 * i + 11_000, 120, slip: -7, held: 900))
  }

  for i in 0..6 {
    events.push(press(40_000 + 10_000 * i, 320, slip: if i < 3 { 7 } else { 10 }))
  }

  log = Desk {}.log(events)
  with_tool(() => {
    whole = run_command("recommend - --drag-distance 7,10", input: log).stdout
    short = run_command("recommend - --drag-distance 7,10 --rows 1", input: log).stdout
    expect whole.count("  dragged 8 px\n") == 2 and whole.count(", put it back\n") == 6

    // Only "Still wouldn't work" loses a row.
    (above, below) = whole.cut_text("Still wouldn't work:\n")
    rest = (below else "").lines()
    expect short
      == "{above}Still wouldn't work:\n{rest[..2].join("\n")}\nAnd 1 more.\n{rest[3..].join("\n")}\n"
  })
}

test "replay shortens a list" with scenarios {
  expect_output("replay - --double-click-delay 700 --rows 3", four_slow_double_clicks, """
    9 presses in 5 attempts (5 from practice, 0 guessed).

                           Current   Tried
    drag distance             4 px    4 px
    double-click delay      500 ms  700 ms
    double-click distance     4 px    4 px
    works first time             0       1
    needs a retry                0       0
    doesn't work                 5       4
    score                        0       3

    Helps 1 attempt (1 from practice, 0 guessed).
    Harms 0 attempts.

    Still wouldn't work:
    Line    Time  Source    Meant                Now           What happened
       9  0:10.5  practice  click mail           doesn't work  dragged 8 px
      13  0:20.5  practice  double-click mail    doesn't work  clicked, clicked after 800 ms
      19  0:30.5  practice  double-click photos  doesn't work  clicked, clicked after 900 ms
    And 1 more.

    """)
}

const drags_tried_twice = four_icons.log([
  "10000 ask drag volume",
  press(10_500, 532, slip: 8, held: 1000),
  press(14_000, 532, slip: 14, held: 1000),
  "16000 done",
  "20000 ask drag volume",
  press(20_500, 532, slip: 9, held: 1000),
  press(24_000, 532, slip: 14, held: 1000),
  "26000 done",
  "30000 ask drag photos",
  press(30_500, 332, slip: 10, held: 1000),
  press(34_000, 332, slip: 14, held: 1000),
  "36000 done",
  "40000 ask double-click mail",
  press(40_500, 132),
  press(41_300, 132),
  "46000 done",
  "50000 ask double-click photos",
  press(50_500, 332),
  press(51_400, 332),
  "56000 done",
])

test "each list is counted by itself" with scenarios {
  expect_output("replay - --drag-distance 10 --rows 1", drags_tried_twice, """
    10 presses in 5 attempts (5 from practice, 0 guessed).

                           Current   Tried
    drag distance             4 px   10 px
    double-click delay      500 ms  500 ms
    double-click distance     4 px    4 px
    works first time             3       0
    needs a retry                0       3
    doesn't work                 2       2
    score                        9       6

    Helps 0 attempts.
    Harms 3 attempts (3 from practice, 0 guessed).

    Would now need a retry:
    Line    Time  Source    Meant        Now               Spared by keeping  What happened
       9  0:10.5  practice  drag volume  works first time  drag distance      dragged 8 px, dragged 14 px
    And 2 more.

    Still wouldn't work:
    Line    Time  Source    Meant              Now           What happened
      27  0:40.5  practice  double-click mail  doesn't work  clicked, clicked after 800 ms
    And 1 more.

    """)
}

test "the last --rows counts, wherever it stands" with scenarios {
  command = each("recommend", "replay")
  log = four_slow_double_clicks
  with_tool(() => {
    once = run_command("{command} - --double-click-delay 600 --rows 2", input: log)
    expect once.stdout.ends_with(" more.\n")
    expect run_command("{command} --rows 1 --double-click-delay 600 --rows 2 -", input: log) == once
  })
}

test "a wrong number of rows is refused by the option's name, whatever the log is" with scenarios {
  (rows, reason) = each(
    ("0", "--rows: has to be 1 or more"),
    ("-1", "--rows: has to be 1 or more"),
    ("few", "--rows has to be an integer"),
    ("1.5", "--rows has to be an integer"),
  )
  command = each("recommend", "replay")
  input = each(four_slow_double_clicks, "not a log")
  with_tool(() => {
    expect run_command("{command} - --rows {rows}", input: input)
      == CommandResult { exit_code: 2, stderr: "meant: {reason} (see --help)\n" }
  })
}

test "attempts doesn't take --rows" with scenarios {
  with_tool(() => {
    expect run_command("attempts morning.log --rows 1")
      == CommandResult { exit_code: 2, stderr: "meant: unknown option --rows (see --help)\n" }
  })
}

test "replay shows every blocked action, if a row that it would leave out is a joined click"
    with scenarios {
  log = home.log([press(1000, 320, slip: 8, held: 900), press(10_000, 120), press(10_700, 120)])
  expect_output("replay - --drag-distance 8 --double-click-delay 700 --rows 1", log, """
    3 presses in 3 attempts (0 from practice, 3 guessed).

                           Current   Tried
    drag distance             4 px    8 px
    double-click delay      500 ms  700 ms
    double-click distance    16 px   16 px
    works first time             3       0
    needs a retry                0       0
    doesn't work                 0       3
    score                        9       0

    Helps 0 attempts.
    Harms 3 attempts (0 from practice, 3 guessed).

    Deliberate actions that would be blocked:
    Line    Time  Source  Meant        Now               Spared by keeping   What happened
       6  0:01.0  guess   drag photos  works first time  drag distance       dragged 8 px
       8  0:10.0  guess   click mail   works first time  double-click delay  clicked
      10  0:10.7  guess   click mail   works first time  double-click delay  clicked

    """)
}
