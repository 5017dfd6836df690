// Helpers that run the real main on a simulated machine, and the logs that several files share.
import server/scenarios { CommandResult, run_command }
import ../main
import ../samples { Desk, press }

// Most of the owner's cases were recorded on this desk. The first of its events is on line 6.
pub const home = Desk {
  double_click_distance: 16,
  icons: ["mail", "photos"],
  icon_width: 48,
  icon_height: 48,
}

// A fling can end inside one of these icons.
pub const wide = Desk { ..home, icon_width: 96 }

pub const morning: Str = embed "../../examples/morning.log"

// His clicks slip, and his double-clicks are slow and land apart. Two clicks and a nudge follow.
pub const three_troubles = Desk { ..home, double_click_distance: 4, icons: ["mail"] }.log([
  "0 target next 300 100 90 32",
  "0 target volume 300 300 16 24",
  "1000 ask click mail",
  press(2000, 120, slip: 9),
  "5000 ask click mail",
  press(6000, 120, slip: 6),
  "9000 ask click mail",
  press(10_000, 120, slip: 8),
  "13000 ask double-click mail",
  press(14_000, 120),
  press(14_680, 130),
  "17000 ask double-click mail",
  press(18_000, 120),
  press(18_700, 120, y: 129),
  "21000 ask double-click mail",
  press(22_000, 120),
  press(22_660, 111),
  "25000 ask double-click mail",
  press(26_000, 120),
  press(26_560, 124),
  "28000 done",
  press(40_000, 320, y: 110),
  press(40_650, 327, y: 110),
  press(50_000, 305, slip: 7, held: 800, y: 310),
])

pub fn with_tool(scene: fn()) {
  scenarios.run(main.main, autostart: false, files: [("morning.log", morning)], scene)
}

// Gives `log` to a command as its standard input, and expects it to print just `stdout`.
pub fn expect_output(command: Str, log: Str, stdout: Str) {
  with_tool(() => {
    expect run_command(command, input: log) == CommandResult { stdout }
  })
}
