// Runs the real main on the example, and on input and output that go wrong. The tests that run it
// for one rule or another are in cases/.
import server/scenarios { CommandResult, run_command, start_command }
import ./cases/tool { expect_output, home, morning, with_tool }
import ./samples { press }

const morning_attempts: Str = embed "../test/morning-attempts.txt"
const morning_replay: Str = embed "../test/morning-replay.txt"
const morning_recommend: Str = embed "../test/morning-recommend.txt"
const readme: Str = embed "../README.md"

fn in_readme(before: Str, after: Str) -> Text {
  rest = readme.cut_text(before).1 else panic("README.md has an example")
  rest.cut_text(after).0
}

test "the example in README.md runs as shown" with scenarios {
  expect_output("recommend -", in_readme("<<'END'\n", "END\n"), in_readme("```text\n", "```"))
}

test "recommend gives the example's settings, and lists the drag that they block" with scenarios {
  with_tool(() => {
    expect run_command("recommend morning.log") == CommandResult { stdout: morning_recommend }
  })
}

test "attempts lists the example's attempts, from a file or standard input" with scenarios {
  with_tool(() => {
    expect run_command("attempts morning.log") == CommandResult { stdout: morning_attempts }
    expect run_command("attempts -", input: morning) == CommandResult { stdout: morning_attempts }
  })
}

test "replay lists what the chosen settings would block" with scenarios {
  with_tool(() => {
    expect run_command("replay morning.log --drag-distance 40 --double-click-delay 1000")
      == CommandResult { stdout: morning_replay }
    expect run_command("replay morning.log").stdout.contains("Helps 0 attempts.\nHarms 0 attempts.")
    expect run_command("replay morning.log --drag-distance -1").exit_code == 2
  })
}

test "a log that can't be read or understood is refused" with scenarios {
  with_tool(() => {
    expect run_command("attempts -", input: "{morning}200000 move 5\n")
      == CommandResult { exit_code: 1, stderr: "meant: line 92: expected `TIME move X Y`\n" }
    expect run_command("attempts x")
      == CommandResult { exit_code: 2, stderr: "meant: \"x\": no such file or folder\n" }
  })
}

test "no advice is given from the presses before a time that goes back" with scenarios {
  log = home.log([press(1000, 120, slip: 8), press(900, 120)])
  stderr = "meant: line 8: the time goes back from 1100 to 900\n"
  with_tool(() => {
    expect run_command("recommend -", input: log) == CommandResult { exit_code: 1, stderr }
  })
}

test "a missing log is named" with scenarios {
  stderr = "meant: \"missing.log\": no such file or folder\n"
  with_tool(() => {
    expect run_command("attempts missing.log") == CommandResult { exit_code: 2, stderr }
  })
}

test "one bad line anywhere in a log stops every command" with scenarios {
  command = each("recommend -", "attempts -", "replay -")
  at = each(0, 40, 91)
  var lines = morning.lines()
  lines.insert(at, "drag-distance")
  stderr = "meant: line {at + 1}: expected `drag-distance NUMBER`\n"
  with_tool(() => {
    expect run_command(command, input: lines.join("\n")) == CommandResult { exit_code: 1, stderr }
  })
}

test "a target's name can't control the terminal" with scenarios {
  log = morning.replace("mail", "\x1b[2J")
  with_tool(() => {
    listing = run_command("attempts -", input: log).stdout
    expect listing.contains("click \u{fffd}[2J") and not listing.contains("\x1b")
  })
}

test "a reader that goes away ends the tool with 141" with scenarios {
  with_tool(() => {
    process = start_command("attempts morning.log")
    process.close_output()
    expect process.wait_for_exit(1m) == 141
  })
}

test "the largest times, positions and settings are handled" with scenarios {
  most = 1 << 56
  log = """
    drag-distance {most}
    double-click-delay {most}
    double-click-distance {most}
    0 target corner -2147483648 -2147483648 4294967296 1
    0 ask double-click corner
    0 down left -2147483648 -2147483648
    {most} up left 2147483647 2147483647
    {most} down left 2147483647 -2147483648
    """
  ends = "0,{most}"
  command = each(
    "recommend -",
    "recommend - --drag-distance {ends} --double-click-delay {ends} --double-click-distance {ends}",
    "attempts -",
    "replay - --drag-distance 0",
  )
  with_tool(() => {
    run = run_command(command, input: log)
    expect run.exit_code == 0 and run.stdout.starts_with("2 presses in 1 attempt")
  })
}
