import ./samples { Desk, press, read }

fn learned(events: [Str], drag_distance: Int = 4) -> Hand {
  learn(read(events, Desk { drag_distance }))
}

test "practice widens the limits, and presses outside it teach nothing" {
  shaky = "{press(0, 120, slip: 20, held: 500)}\n{press(800, 120)}"
  again = "{press(5000, 120, slip: 20, held: 500)}\n{press(5800, 120)}"
  expect learned(["0 ask double-click mail", shaky, "5000 ask double-click mail", again])
    == Hand { slip: 30, hold: 750, pace: 1200 }
  expect learned(["0 ask double-click mail", shaky, "5000 done", again]) == typical
  expect learned([shaky, again]) == typical
  expect learned(["0 ask click mail", press(0, 120)]) == typical
}

test "one wild press doesn't set the limit" {
  var events = List<Text>()
  for i, slip in [10, 300, 14, 12] {
    events.push("{i * 1000} ask click mail\n{press(i * 1000, 120, slip: slip)}")
  }

  expect learned([events.join("\n")]).slip == 21
}

test "a drag from practice never passes for a slip" {
  log = read([
    "0 ask click mail",
    press(0, 120, slip: 20),
    "500 ask click mail",
    press(500, 120, slip: 20),
    "1000 ask drag photo",
    press(1000, 320, slip: 15, held: each(100, 900)),
  ])
  hand = learn(log)
  expect not hand.meant_to_stay(log.presses[2], log.settings)
  expect hand.slip == if log.presses[2].held_for() == 100 { 14 } else { 30 }
}

test "a drag that he dropped on the way teaches nothing" {
  expect learned(["0 ask drag photo bin", press(0, 320, slip: 5)]) == typical
}

test "only a task's longest drag lowers the slip limit, if it's more than 3 px" {
  (drag, slip) = each((3, 12), (4, 3), (12, 11), (13, 12))
  task = "0 ask drag photo\n{press(0, 320, slip: drag)}"
  expect learned([task], drag_distance: 2).slip == slip
  expect learned([task, press(900, 320, slip: 80)], drag_distance: 2) == typical
}

test "a practice drag lowers the slip limit only if it passed the log's own drag distance" {
  (drag, slip) = each((4, 12), (5, 4))
  expect learned(["0 ask drag photo", press(0, 320, slip: drag)]).slip == slip
}

type DragDistance = Int where 0 <= it <= 40

test "drag tasks in which nothing was dragged teach nothing" (
  own: DragDistance,
  slip: Pixels,
  tasks: List<List<Pixels>>,
) {
  var text = "", time = 0
  for _ in 0..2 {
    text.add("\n0 ask click mail\n{press(0, 120, slip, held: 0)}")
  }

  without = learned([text], own)
  for tries in tasks {
    text.add("\n{time} ask drag photo")
    for px in tries {
      text.add("\n{press(time, 320, slip: min(px, own))}")
      time += 1000
    }
  }

  expect learned([text], own) == without
}

// A practice task at a click or a double-click, and how he goes about it.
data Try { is_double: Bool, slip: Pixels, held: Millis, pause: Millis? }
type Pixels = Int where 0 <= it <= 100
type Millis = Int where 0 <= it <= 3000

// A raised limit is half as much again as one of the values, and another is at least as large.
fn expect_backed(limit: Int, usual: Int, values: [Int]) {
  allowed = values.map(value => max(usual, value * 3 / 2))
  if values.size < 2 {
    expect limit == usual
  } else {
    expect allowed.has(limit) and allowed.count(each => each >= limit) >= 2
  }
}

test "a limit rises only as far as two values from practice bear out" (tries: List<Try>) {
  var events = List<Text>(), paces = List<Int>()
  for i, Try { is_double, slip, held, pause } in tries {
    time = 10_000 * i
    events.push("{time} ask {if is_double { "double-click" } else { "click" }} mail")
    events.push(press(time, 120, slip, held))
    if pause is some(ms) {
      events.push(press(time + held + ms, 120, slip, held))
      if is_double { paces.push(held + ms) }
    }
  }

  hand = learned([events.join("\n")])
  expect_backed(hand.slip, 12, tries.map(each => Int(each.slip)))
  expect_backed(hand.hold, 600, tries.map(each => Int(each.held)))
  expect_backed(hand.pace, 900, paces)
}
