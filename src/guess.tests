import ./samples { press, read }

// Describes each attempt as "GESTURE TARGET: ROLES".
fn guesses(events: [Str]) -> List<Text> {
  log = read(events)
  grouping = group(log, hand.typical)
  grouping.attempts.map(attempt => {
    name = if attempt.intention.target is some(id) { log.target_names[id] } else { "nothing" }
    roles = grouping.roles[attempt.start..attempt.end].map(role => "{role}")
    "{attempt.intention.gesture} {name}: {roles.join(" ")}"
  })
}

test "a brief, small movement is a slip, and a slow or large one is a drag" {
  expect guesses([press(0, 120, slip: 12, held: 600)]) == ["click mail: first"]
  expect guesses([press(0, 120, slip: 3, held: 5000)]) == ["click mail: first"]
  expect guesses([press(0, 120, slip: 13)]) == ["drag mail: first"]
  expect guesses([press(0, 120, slip: 6, held: 601)]) == ["drag mail: first"]
}

test "a slip and its retry are one attempt, unless he's moved on" {
  slip = press(0, 120, slip: 8)
  apart: List<Text> = ["click mail: first", "click mail: first"]
  expect guesses([slip, press(2100, 120)]) == ["click mail: first retry"]
  expect guesses([press(0, 138, slip: 3), press(1000, 130)]) == ["click mail: first retry"]
  expect guesses([slip, press(2101, 120)]) == apart
  expect guesses([slip, "500 move 229 120", press(1000, 120)]) == apart
  expect guesses([press(0, 120), press(1000, 120)]) == apart
}

test "near misses belong with the press that hits" {
  expect guesses([press(0, 88), press(800, 145), press(1600, 120)])
    == ["click mail: first correction correction"]
  expect guesses([press(0, 95), press(800, 120, slip: 400)]) == ["drag mail: first correction"]
  expect guesses([press(0, 87), press(800, 120)]) == ["click nothing: first", "click mail: first"]
}

test "a miss may land on the window behind, but not on a neighbor" {
  mail_on_top = "0 target mail 100 100 40 40"
  clicks: List<Str> = [press(0, 95), press(800, 120)]
  expect guesses(["0 target window 0 0 900 900", mail_on_top, clicks[0], clicks[1]])
    == ["click mail: first correction"]
  expect guesses(["0 target news 60 100 40 40", clicks[0], clicks[1]])
    == ["click news: first", "click mail: first"]
}

test "a fling that's put back was meant as a click" {
  moved = "200 target mail 130 100 40 40"
  back = press(1500, 160, slip: -28, held: 900)
  expect guesses([
    press(0, 120, slip: 30),
    moved,
    back,
    "2400 target mail 102 100 40 40",
    press(3000, 120),
  ]) == ["click mail: first put_back retry"]

  // Neither a slow drag that's undone nor a drag that's continued is an accident.
  drags: List<Text> = ["drag mail: first", "drag mail: first"]
  expect guesses([press(0, 120, slip: 30, held: 700), "700 target mail 130 100 40 40", back])
    == drags
  expect guesses([press(0, 120, slip: 30), moved, press(1500, 160, slip: 30)]) == drags
}

test "a bounce doesn't make a double-click" {
  expect guesses([press(0, 120), press(149, 120)]) == ["click mail: first bounce"]
  expect guesses([press(0, 120), press(150, 120)]) == ["double_click mail: first second"]
}

test "slow clicks are a double-click only on a target that he double-clicks" {
  expect guesses([press(0, 120), press(700, 120)]) == ["click mail: first", "click mail: first"]
  expect guesses([press(0, 120), press(700, 120), press(2000, 120), press(2300, 120)])
    == ["double_click mail: first second retry second"]
  expect guesses([
    "0 ask double-click mail",
    press(0, 120),
    "100 done",
    press(700, 120),
    press(1600, 120),
    press(9000, 120),
    press(9901, 120),
  ])
    == [
      "double_click mail: first",
      "double_click mail: first second",
      "click mail: first",
      "click mail: first",
    ]
}

test "a slip doesn't hide a double-click, and one that works ends its attempt" {
  expect guesses([press(0, 120, slip: 8), press(300, 125)]) == ["double_click mail: first second"]
  expect guesses([press(0, 120), press(300, 120), press(600, 120), press(900, 120)])
    == ["double_click mail: first second", "double_click mail: first second"]
}

test "another button is a stray only while one is held" {
  expect guesses([press(0, 120, button: "right"), press(300, 120)])
    == ["other_button mail: first", "click mail: first"]
  expect guesses([
    "0 down left 120 120",
    press(20, 120, button: "right"),
    "200 up left 128 120",
    press(1500, 120),
  ]) == ["click mail: first stray retry"]
  expect guesses(["0 down right 120 120", press(20, 120, slip: 400), "200 up right 520 120"])
    == ["drag mail: first stray"]
}

test "a button that's held until the same millisecond, or until the log ends, still has strays" {
  both = "0 down left 120 120\n100 down right 120 120"
  expect guesses([both]) == ["click mail: first stray"]
  expect guesses([both, "100 up left 120 120", "150 up right 120 120"])
    == ["click mail: first stray"]
  expect guesses([press(0, 120), press(100, 120, button: "right")])
    == ["click mail: first", "other_button mail: first"]
}
