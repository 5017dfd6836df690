// These tests run the real main on a simulated machine.
import server/scenarios { CommandResult, run_command, start_command }
import ./samples

const morning: Str = embed "../examples/morning.log"
const morning_attempts: Str = embed "../test/morning-attempts.txt"
const morning_replay: Str = embed "../test/morning-replay.txt"
const morning_recommend: Str = embed "../test/morning-recommend.txt"

fn with_tool(scene: fn()) {
  scenarios.run(main, autostart: false, files: [("morning.log", morning)], scene)
}

test "recommend gives the example's settings, and lists the drag that they block" with scenarios {
  with_tool(() => {
    expect run_command("recommend morning.log") == CommandResult { stdout: morning_recommend }
  })
}

test "recommend says when there's little to go on, or nothing to gain" with scenarios {
  steady = samples.log_text([samples.press(0, 120)])
  costly = samples.log_text([
    samples.press(0, 320, slip: 8, held: 900),
    samples.press(5000, 120, slip: 10),
    samples.press(9000, 120, slip: 10),
  ])
  with_tool(() => {
    expect run_command("recommend -", input: samples.desk)
      == CommandResult { stdout: "The log has no presses, so keep the current settings.\n" }
    expect run_command("recommend -", input: steady).stdout.starts_with("""
      1 press in 1 attempt (0 from practice, 1 guessed).
      There's no practice in this log, so all of this rests on guesses.

      Keep a drag distance of 4 px and a double-click delay of 500 ms.
      """)
    expect run_command("recommend -", input: costly).stdout
      .ends_with("\nTo harm nothing, keep the current settings.\n")
  })
}

test "attempts lists the example's attempts, from a file or standard input" with scenarios {
  with_tool(() => {
    expect run_command("attempts morning.log") == CommandResult { stdout: morning_attempts }
    expect run_command("attempts -", input: morning) == CommandResult { stdout: morning_attempts }
  })
}

test "replay lists what the chosen settings would block" with scenarios {
  with_tool(() => {
    expect run_command("replay morning.log --drag-distance 40 --double-click-delay 1000")
      == CommandResult { stdout: morning_replay }
    expect run_command("replay morning.log").stdout.contains("Helps 0 attempts.\nHarms 0 attempts.")
    expect run_command("replay morning.log --drag-distance -1").exit_code == 2
  })
}

test "replay lists an attempt that would need a retry" with scenarios {
  log = samples.log_text([
    "0 ask drag photo",
    samples.press(0, 320, slip: 8),
    samples.press(900, 320, slip: 80),
  ])
  with_tool(() => {
    expect run_command("replay - --drag-distance 8", input: log).stdout.ends_with("""
      Harms 1 attempt (1 from practice, 0 guessed).

      Would now need a retry:
      Line    Time  Source    Meant       Now               What happened
         8  0:00.0  practice  drag photo  works first time  dragged 8 px, dragged 80 px

      """)
  })
}

test "a log that can't be read or understood is refused" with scenarios {
  with_tool(() => {
    expect run_command("attempts -", input: "{morning}200000 move 5\n")
      == CommandResult { exit_code: 1, stderr: "meant: line 92: expected `TIME move X Y`\n" }
    expect run_command("attempts x")
      == CommandResult { exit_code: 2, stderr: "meant: \"x\": no such file or folder\n" }
  })
}

test "a target's name can't control the terminal" with scenarios {
  log = morning.replace("mail", "\x1b[2J")
  with_tool(() => {
    listing = run_command("attempts -", input: log).stdout
    expect listing.contains("click \u{fffd}[2J") and not listing.contains("\x1b")
  })
}

test "a reader that goes away ends the tool with 141" with scenarios {
  with_tool(() => {
    process = start_command("attempts morning.log")
    process.close_output()
    expect process.wait_for_exit(1m) == 141
  })
}

test "the largest times, positions and settings are handled" with scenarios {
  most = 1 << 56
  log = """
    drag-distance {most}
    double-click-delay {most}
    double-click-distance {most}
    0 target corner -2147483648 -2147483648 4294967296 1
    0 ask double-click corner
    0 down left -2147483648 -2147483648
    {most} up left 2147483647 2147483647
    {most} down left 2147483647 -2147483648
    """
  command = each("recommend -", "attempts -", "replay - --drag-distance 0")
  with_tool(() => {
    run = run_command(command, input: log)
    expect run.exit_code == 0 and run.stdout.starts_with("2 presses in 1 attempt")
  })
}
