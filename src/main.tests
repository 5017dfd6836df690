// These tests run the real main on a simulated machine.
import server/scenarios { CommandResult, run_command }

fn with_tool(scene: fn()) { scenarios.run(main, autostart: false, scene) }

test "a log that can't be read or understood is refused" with scenarios {
  with_tool(() => {
    expect run_command("-", input: "\n1 move 5\n")
      == CommandResult { exit_code: 1, stderr: "meant: line 2: expected `TIME move X Y`\n" }
    expect run_command("x")
      == CommandResult { exit_code: 2, stderr: "meant: \"x\": no such file or folder\n" }
  })
}
