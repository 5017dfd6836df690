// These tests run the real main on a simulated machine.
import server/scenarios { CommandResult, run_command, start_command }
import ./samples

const morning: Str = embed "../examples/morning.log"
const morning_attempts: Str = embed "../test/morning-attempts.txt"
const morning_replay: Str = embed "../test/morning-replay.txt"

fn with_tool(scene: fn()) {
  scenarios.run(main, autostart: false, files: [("morning.log", morning)], scene)
}

test "attempts lists the example's attempts, from a file or standard input" with scenarios {
  with_tool(() => {
    expect run_command("attempts morning.log") == CommandResult { stdout: morning_attempts }
    expect run_command("attempts -", input: morning) == CommandResult { stdout: morning_attempts }
  })
}

test "replay lists what the chosen settings would block" with scenarios {
  with_tool(() => {
    expect run_command("replay morning.log --drag-distance 40 --double-click-delay 1000")
      == CommandResult { stdout: morning_replay }
    expect run_command("replay morning.log").stdout.contains("Helps 0 attempts.\nHarms 0 attempts.")
    expect run_command("replay morning.log --drag-distance -1").exit_code == 2
  })
}

test "replay lists an attempt that would need a retry" with scenarios {
  log = samples.log_text([
    "0 ask drag photo",
    samples.press(0, 320, slip: 8),
    samples.press(900, 320, slip: 80),
  ])
  with_tool(() => {
    expect run_command("replay - --drag-distance 8", input: log).stdout.ends_with("""
      Harms 1 attempt (1 from practice, 0 guessed).

      Would now need a retry:
      Line    Time  Source    Meant       Now               What happened
         8  0:00.0  practice  drag photo  works first time  dragged 8 px, dragged 80 px

      """)
  })
}

test "a log that can't be read or understood is refused" with scenarios {
  with_tool(() => {
    expect run_command("attempts -", input: "{morning}200000 move 5\n")
      == CommandResult { exit_code: 1, stderr: "meant: line 92: expected `TIME move X Y`\n" }
    expect run_command("attempts x")
      == CommandResult { exit_code: 2, stderr: "meant: \"x\": no such file or folder\n" }
  })
}

test "a target's name can't control the terminal" with scenarios {
  log = morning.replace("mail", "\x1b[2J")
  with_tool(() => {
    listing = run_command("attempts -", input: log).stdout
    expect listing.contains("click \u{fffd}[2J") and not listing.contains("\x1b")
  })
}

test "a reader that goes away ends the tool with 141" with scenarios {
  with_tool(() => {
    process = start_command("attempts morning.log")
    process.close_output()
    expect process.wait_for_exit(1m) == 141
  })
}
