import ./samples { press, read }

fn effects_of(events: [Str]) -> List<Effect> {
  log = read(events)
  replay(log.presses, log.settings)
}

test "a press is a drag once it passes the drag distance, even if it comes back" {
  expect effects_of([press(0, 120, slip: 4)]) == [:click]
  expect effects_of([press(0, 120, slip: -5)]) == [:drag]
  expect effects_of(["0 down left 120 120", "1 move 120 125", "2 up left 120 120"]) == [:drag]
  expect effects_of([press(0, 120, slip: 50, button: "right")]) == [:other_button]
}

test "a double-click is two clicks that are soon, close and on one target" {
  expect effects_of([press(0, 120), press(500, 130)]) == [:double_start, :double_end]
  expect effects_of([press(0, 120), press(501, 120)]) == [:click, :click]
  expect effects_of([press(0, 120), press(200, 131)]) == [:click, :click]
  expect effects_of([press(0, 139), press(200, 140)]) == [:click, :click]
  expect effects_of([press(0, 120), press(200, 120, slip: 5)]) == [:click, :drag]
  expect effects_of([press(0, 120, slip: 5), press(200, 120)]) == [:drag, :click]
}

test "a third click starts afresh, and another button comes between two clicks" {
  expect effects_of([press(0, 120), press(200, 120), press(400, 120)])
    == [:double_start, :double_end, :click]
  expect effects_of([press(0, 120), press(200, 120, button: "right"), press(400, 120)])
    == [:click, :other_button, :click]
}
