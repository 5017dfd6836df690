// Helpers that run the real main on a simulated machine.
import server/scenarios { CommandResult, run_command }
import ../main
import ../samples { Desk }

// Most of the owner's cases were recorded on this desk. The first of its events is on line 6.
pub const home = Desk {
  double_click_distance: 16,
  icons: ["mail", "photos"],
  icon_width: 48,
  icon_height: 48,
}

// A fling can end inside one of these icons.
pub const wide = Desk { ..home, icon_width: 96 }

pub const morning: Str = embed "../../examples/morning.log"

pub fn with_tool(scene: fn()) {
  scenarios.run(main.main, autostart: false, files: [("morning.log", morning)], scene)
}

// Gives `log` to a command as its standard input, and expects it to print just `stdout`.
pub fn expect_output(command: Str, log: Str, stdout: Str) {
  with_tool(() => {
    expect run_command(command, input: log) == CommandResult { stdout }
  })
}
