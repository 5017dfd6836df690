import ./samples { press, read }

fn learned(events: [Str]) -> Hand { learn(read(events).presses) }

test "practice widens the limits, and presses outside it teach nothing" {
  shaky = "{press(0, 120, slip: 20, held: 500)}\n{press(800, 120)}"
  expect learned(["0 ask double-click mail", shaky]) == Hand { slip: 30, hold: 750, pace: 1200 }
  expect learned([shaky]) == typical
  expect learned(["0 ask click mail", press(0, 120)]) == typical
}

test "one wild press doesn't set the limit" {
  var events = List<Text>()
  for i, slip in [10, 300, 14, 12] {
    events.push("{i * 1000} ask click mail\n{press(i * 1000, 120, slip: slip)}")
  }

  expect learned([events.join("\n")]).slip == 21
}

test "a drag from practice never passes for a slip" {
  log = read([
    "0 ask click mail",
    press(0, 120, slip: 20),
    "1000 ask drag photo",
    press(1000, 320, slip: 15, held: each(100, 900)),
  ])
  hand = learn(log.presses)
  expect not hand.meant_to_stay(log.presses[1])
  expect hand.slip == if log.presses[1].held_for() == 100 { 14 } else { 30 }
}

test "a drag that he dropped on the way teaches nothing" {
  expect learned(["0 ask drag photo bin", press(0, 320, slip: 5)]) == typical
}

test "only a task's longest drag lowers the slip limit, if it's more than 3 px" {
  (drag, slip) = each((3, 12), (4, 3), (12, 11), (13, 12))
  expect learned(["0 ask drag photo", press(0, 320, slip: drag)]).slip == slip
  expect learned(["0 ask drag photo", press(0, 320, slip: drag), press(900, 320, slip: 80)])
    == typical
}
