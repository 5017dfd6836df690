import ./samples { press, read, read_text }

fn refusal(events: [Str]) -> Text {
  _ = read(events) catch e { return e.message }
  "accepted"
}

test "a press has its approach, its farthest reach and what it was dropped on" {
  log = read([
    "100 move 0 0",
    "1000 move 250 120",
    "1200 move 300 120",
    "1400 down left 320 120",
    "1500 move 600 130",
    "1900 up left 520 120",
    "2000 move 520 190",
    press(2100, 520),
    press(2300, 700),
  ])

  expect log.settings
    == Settings { drag_distance: 4, double_click_delay: 500, double_click_distance: 10 }
  expect log.presses.map(each => each.line) == [10, 14, 16]
  expect log.presses.map(each => (each.approach.started_at, each.approach.roam))
    == [(1000, 0), (2000, 70), (2300, 180)]
  expect log.presses.map(each => (each.held_for(), each.reach)) == [(500, 280), (100, 0), (100, 0)]
  expect log.presses.map(each => each.target_id()) == [1, 2, none]
  expect log.presses.map(each => each.dropped_on) == [2, none, none]
  expect log.presses.map(each => each.slid_off()) == [true, false, false]
}

test "a press finds the targets where they are at the time" {
  log = read([
    "1 target mail 700 100 40 40",
    "1 gone bin",
    press(2, 120),
    press(200, 720),
    press(400, 520),
  ])
  expect log.presses.map(each => each.target_id()) == [none, 0, none]
}

test "a task lasts until the next one, or until done" {
  log = read([
    "1 ask drag photo bin",
    press(1000, 320),
    "2000 ask click mail",
    "2100 down left 120 120",
    "2150 done",
    "2200 up left 120 120",
    press(3000, 120),
  ])

  expect log.presses.map(each => each.task) == [
    Task { line: 7, intention: Intention { gesture: :drag, target: 1, onto: 2 } },
    Task { line: 10, intention: Intention { gesture: :click, target: 0 } },
    none,
  ]
}

test "a recording may start and stop with a button held" {
  log = read(["1 up left 0 0", "10 down left 120 120", "50 move 129 120"])
  expect log.presses.map(each => (each.up_at, each.reach, each.to.x)) == [(50, 9, 129)]
}

test "each down line makes one press, however the buttons overlap" (buttons: List<Button>) {
  var events = List<Text>(), is_down = [false; 3], expected = List<(Int, Button)>()
  for time, button in buttons {
    is_down[Int(button)] = not is_down[Int(button)]
    if is_down[Int(button)] { expected.push((7 + time, button)) }
    events.push("{time} {if is_down[Int(button)] { "down" } else { "up" }} {button} 0 0")
  }

  expect read([events.join("\n")]).presses.map(each => (each.line, each.button)) == expected
}

test "a log that contradicts itself is refused" {
  expect refusal(["5 move 0 0", "4 move 0 0"]) == "line 8: the time goes back from 5 to 4"
  expect refusal(["1 down left 0 0", "2 down left 0 0"])
    == "line 8: the left button is already down"
  expect refusal([press(1, 0), "200 up left 0 0"]) == "line 9: the left button is already up"
  expect refusal(["1 ask click post"]) == "line 7: there's no target `post` on the screen"
  expect refusal(["1 gone bin", "1 ask drag mail bin"])
    == "line 8: there's no target `bin` on the screen"
  expect refusal(["1 ask drag bin bin"]) == "line 7: `bin` can't be dragged onto itself"
  expect refusal(["1 done"]) == "line 7: there's no practice task to end"
  expect refusal(["drag-distance 5"]) == "line 7: drag-distance is set twice"
  expect read_text("") fails BadLog { message: "the log has no `drag-distance NUMBER` line" }
}

test "only a button's first line may be a release that has no press" {
  expect refusal(["1 up left 0 0", "2 up right 0 0"]) == "accepted"
  expect refusal(["1 up left 0 0", "2 up left 0 0"]) == "line 8: the left button is already up"
}

test "an approach begins again after more than 300 ms of rest" {
  (rest, started_at) = each((300, 100), (301, 401))
  log = read(["100 move 0 0", "{100 + rest} move 50 50", press(500, 120)])
  expect log.presses[0].approach.started_at == started_at
}

// The corners of mail, the pixels just outside it, and another target.
table Spot     | x: i32 | y: i32 | target: TargetId? {
  top_left     | 100    | 100    | 0
  bottom_right | 139    | 139    | 0
  to_the_left  | 99     | 100    | none
  above        | 100    | 99     | none
  to_the_right | 140    | 139    | none
  below        | 139    | 140    | none
  photo        | 320    | 120    | 1
}

// The pointer goes to a spot, and the button, if any, goes down or comes up there.
data Step { spot: Spot, button: Button? }

test "each press has what happened between its down and its up" (steps: List<Step>) {
  var events = List<Text>(), held = Set<Button>(), downs = List<(Int, Bool)>()
  for time, step in steps {
    var verb = "move"
    if step.button is some(button) {
      if held.swap_remove(button) {
        verb = "up {button}"
      } else {
        verb = "down {button}"
        downs.push((time, not held.is_empty()))
        held.add(button)
      }
    }

    events.push("{time} {verb} {step.spot.x} {step.spot.y}")
  }

  log = read([events.join("\n")])
  expect log.presses.size == downs.size
  for i, (down, overlaps) in downs {
    later = steps[down + 1..]
    up = down
      + 1
      + (later.find_where(step => step.button == steps[down].button) else (later.size - 1))
    (from, to) = (steps[down].spot, steps[up].spot)
    distances = steps[down..up + 1].map(
      step => max((step.spot.x - from.x).abs(), (step.spot.y - from.y).abs())
    )

    found = log.presses[i]
    expect found.down_at == down and found.up_at == up and found.overlaps == overlaps
    expect found.to == Point { x: to.x, y: to.y } and distances.max() == i32(found.reach)
    expect found.target_id() == from.target
    expect found.dropped_on == if to.target == from.target { none } else { to.target }
  }
}
