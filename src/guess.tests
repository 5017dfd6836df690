import ./samples { Desk, press, read }

// Describes each attempt as "GESTURE TARGET: ROLES".
fn guesses(events: [Str], drag_distance: Int = 4) -> List<Text> {
  log = read(events, Desk { drag_distance })
  grouping = group(log, hand.typical)
  grouping.attempts.map(attempt => {
    name = if attempt.intention.target is some(id) { log.target_names[id] } else { "nothing" }
    roles = grouping.roles[attempt.start..attempt.end].map(role => "{role}")
    "{attempt.intention.gesture} {name}: {roles.join(" ")}"
  })
}

test "a brief, small movement is a slip, and a slow or large one is a drag" {
  expect guesses([press(0, 120, slip: 12, held: 600)]) == ["click mail: first"]
  expect guesses([press(0, 120, slip: 3, held: 5000)]) == ["click mail: first"]
  expect guesses([press(0, 120, slip: 13)]) == ["drag mail: first"]
  expect guesses([press(0, 120, slip: 6, held: 601)]) == ["drag mail: first"]
}

test "a far wobble that's no drag can be a retry, a miss or half of a double-click" {
  wobble = press(700, 110, slip: 15)
  expect guesses([press(0, 138, slip: 3), wobble], drag_distance: 20) == ["click mail: first retry"]
  expect guesses([press(0, 95, slip: -15), wobble], drag_distance: 20)
    == ["click mail: first correction"]
  expect guesses([press(400, 110, slip: 15), wobble], drag_distance: 20)
    == ["double_click mail: first second"]
}

test "a slip and its retry are one attempt, unless he's moved on" {
  slip = press(0, 120, slip: 8)
  apart: List<Text> = ["click mail: first", "click mail: first"]
  expect guesses([slip, press(2100, 120)]) == ["click mail: first retry"]
  expect guesses([press(0, 138, slip: 3), press(1000, 130)]) == ["click mail: first retry"]
  expect guesses([slip, press(2101, 120)]) == apart
  expect guesses([slip, "500 move 229 120", press(1000, 120)]) == apart
  expect guesses([press(0, 120), press(1000, 120)]) == apart
}

test "near misses belong with the press that hits" {
  expect guesses([press(0, 88), press(800, 145), press(1600, 120)])
    == ["click mail: first correction correction"]
  expect guesses([press(0, 95), press(800, 120, slip: 400)]) == ["drag mail: first correction"]
  expect guesses([press(0, 87), press(800, 120)]) == ["click nothing: first", "click mail: first"]
}

test "a miss may land on the window behind, but not on a neighbor" {
  mail_on_top = "0 target mail 100 100 40 40"
  clicks: List<Str> = [press(0, 95), press(800, 120)]
  expect guesses(["0 target window 0 0 900 900", mail_on_top, clicks[0], clicks[1]])
    == ["click mail: first correction"]
  expect guesses(["0 target news 60 100 40 40", clicks[0], clicks[1]])
    == ["click news: first", "click mail: first"]
}

test "a fling that's put back was meant as a click" {
  moved = "200 target mail 130 100 40 40"
  back = press(1500, 160, slip: -28, held: 900)
  expect guesses([
    press(0, 120, slip: 30),
    moved,
    back,
    "2400 target mail 102 100 40 40",
    press(3000, 120),
  ]) == ["click mail: first put_back retry"]

  // Neither a slow drag that's undone nor a drag that's continued is an accident.
  drags: List<Text> = ["drag mail: first", "drag mail: first"]
  expect guesses([press(0, 120, slip: 30, held: 700), "700 target mail 130 100 40 40", back])
    == drags
  expect guesses([press(0, 120, slip: 30), moved, press(1500, 160, slip: 30)]) == drags
}

test "a bounce doesn't make a double-click" {
  expect guesses([press(0, 120), press(149, 120)]) == ["click mail: first bounce"]
  expect guesses([press(0, 120), press(150, 120)]) == ["double_click mail: first second"]
}

test "a bounce or a double-click stays whole, though only its later press is near the next target" {
  expect guesses([press(0, 86), press(300, 95), press(1500, 120), press(1800, 120)])
    == ["double_click nothing: first second", "double_click mail: first second"]
  expect guesses([press(0, 86), press(130, 89), press(1500, 120)])
    == ["click nothing: first bounce", "click mail: first"]
}

test "a click after a drag is an attempt of its own, though the drag ended in a bounce" {
  drag = press(0, 105, slip: 15, held: 900)
  bounce = press(930, 120, slip: 6, held: 60)
  expect guesses([drag, bounce, press(each(1300, 1600), 120)])
    == ["drag mail: first bounce", "click mail: first"]
}

test "a bounce that slides is retried only if the press before it failed too" {
  bounce = press(430, 120, slip: 6, held: 60)
  again = press(1600, 120)
  expect guesses([press(300, 120), bounce, again])
    == ["click mail: first bounce", "click mail: first"]
  expect guesses([press(0, 120), press(300, 120), bounce, again])
    == ["double_click mail: first second bounce", "click mail: first"]
  expect guesses([each(press(300, 120, slip: 8), press(300, 138, slip: 2)), bounce, again])
    == ["click mail: first bounce retry"]
  expect guesses([press(0, 105), press(300, 120), bounce, again])
    == ["double_click mail: first second bounce retry"]
}

test "a click that bounces into a fling is still a click if he puts it back" {
  expect guesses([press(0, 120), press(130, 120, slip: 18), press(1000, 138, slip: -18)])
    == ["click mail: first bounce put_back"]
}

test "slow clicks are a double-click only on a target that he double-clicks" {
  expect guesses([press(0, 120), press(700, 120)]) == ["click mail: first", "click mail: first"]
  expect guesses([press(0, 120), press(700, 120), press(2000, 120), press(2300, 120)])
    == ["double_click mail: first second retry second"]
  expect guesses([
    "0 ask double-click mail",
    press(0, 120),
    "100 done",
    press(700, 120),
    press(1600, 120),
    press(9000, 120),
    press(9901, 120),
  ])
    == [
      "double_click mail: first",
      "double_click mail: first second",
      "click mail: first",
      "click mail: first",
    ]
}

test "a slip doesn't hide a double-click, and one that works ends its attempt" {
  expect guesses([press(0, 120, slip: 8), press(300, 125)]) == ["double_click mail: first second"]
  expect guesses([press(0, 120), press(300, 120), press(600, 120), press(900, 120)])
    == ["double_click mail: first second", "double_click mail: first second"]
}

test "another button is a stray only while one is held" {
  expect guesses([press(0, 120, button: "right"), press(300, 120)])
    == ["other_button mail: first", "click mail: first"]
  expect guesses([
    "0 down left 120 120",
    press(20, 120, button: "right"),
    "200 up left 128 120",
    press(1500, 120),
  ]) == ["click mail: first stray retry"]
  expect guesses(["0 down right 120 120", press(20, 120, slip: 400), "200 up right 520 120"])
    == ["drag mail: stray first"]
}

test "a button that's held until the same millisecond, or until the log ends, still has strays" {
  both = "0 down left 120 120\n100 down right 120 120"
  expect guesses([both]) == ["click mail: first stray"]
  expect guesses([both, "100 up left 120 120", "150 up right 120 120"])
    == ["click mail: first stray"]
  expect guesses([press(0, 120), press(100, 120, button: "right")])
    == ["click mail: first", "other_button mail: first"]
}

test "a stray doesn't part a miss from its correction, or a slip from its retry" {
  brush = press(20, 95, held: 10, button: "right")
  expect guesses(["0 down left 95 120", brush, "100 up left 95 120", press(800, 120)])
    == ["click mail: first stray correction"]
  expect guesses([
    press(0, 120, slip: 8),
    "900 down right 120 120",
    press(910, 120),
    "1050 up right 120 120",
  ]) == ["click mail: first stray retry"]
}

test "a retry is a left click that stays within 100 px" {
  slip = press(0, 120, slip: 8)
  expect guesses([slip, "500 move 228 120", press(1000, 120)]) == ["click mail: first retry"]
  expect guesses([slip, press(1000, 120, button: "right")])
    == ["click mail: first", "other_button mail: first"]
  expect guesses([slip, press(1000, 120, slip: 50)]) == ["click mail: first", "drag mail: first"]
}

test "a click isn't a miss of a later task's target, or of one that then appears under it" {
  apart: List<Text> = ["click nothing: first", "click mail: first"]
  expect guesses([press(0, 95), "500 ask click mail", press(800, 120)]) == apart
  expect guesses([press(0, 220), "500 target mail 200 100 40 40", press(800, 220)]) == apart
}

test "a task's edge is exact, even for a bounce or a stray" {
  ask = "0 ask click mail"
  expect guesses([ask, press(0, 120), "100 done", press(120, 120)])
    == ["click mail: first", "click mail: first"]
  expect guesses([ask, "0 down left 120 120", "10 done", press(20, 120, button: "right")])
    == ["click mail: first", "other_button mail: first"]
}

// A drag that's taken for an accident would never be listed as blocked.
test "only a real drag of a target, more than halfway back, puts it back" {
  fling = "{press(0, 120, slip: 30)}\n200 target mail 130 100 40 40"
  expect guesses([fling, press(1500, 150, slip: -16)]) == ["click mail: first put_back"]
  expect guesses([fling, press(1500, 150, slip: -15)]) == ["drag mail: first", "drag mail: first"]
  expect guesses([press(0, 120, slip: 14), press(1500, 134, slip: -12)])
    == ["drag mail: first", "click mail: first"]
  expect guesses([press(0, 200, slip: 30), press(1500, 230, slip: -30)])
    == ["drag nothing: first", "drag nothing: first"]
  expect guesses([press(0, 120, slip: 5), press(1500, 125, slip: -4, held: 900)])
    == ["click mail: first", "drag mail: first"]
}

// Says whether the last of these presses is taken to put an icon back.
fn ends_in_put_back(events: [Str]) -> Bool {
  group(read(events), hand.typical).roles.last() == :put_back
}

const late_way_back = press(9000, 120, slip: -14, held: 900)

test "only a task at a click or double-click allows a late put-back, and only of its own drag" {
  fling = press(0, 120, slip: 20)
  expect ends_in_put_back(["0 ask {each("click", "double-click")} photo", fling, late_way_back])
  expect not ends_in_put_back([each("", "0 ask drag mail"), fling, late_way_back])
  expect not ends_in_put_back(["0 ask click mail", fling, "100 ask click mail", late_way_back])
}

test "a click, or a bounce that drags, parts a put-back in practice from its fling" {
  fling = "0 ask click mail\n{press(0, 120, slip: 20)}"
  expect ends_in_put_back([fling, press(149, 120, slip: 4), late_way_back])
  between = each(press(150, 120), press(149, 120, slip: 5), press(149, 320))
  expect not ends_in_put_back([fling, between, late_way_back])
}

test "a late put-back in practice still has to be a real drag of that target, halfway back" {
  fling = "0 ask click mail\n{press(0, 120, slip: 20)}"
  expect not ends_in_put_back([
    fling,
    each(
      press(9000, 120, slip: -12),
      press(9000, 120, slip: -10, held: 900),
      press(9000, 320, slip: -14, held: 900),
      "{late_way_back}\n{press(20_000, 120, slip: 14, held: 900)}",
    ),
  ])
}

test "a failed double-click is within the delay or his pace, and twice the slip limit" {
  expect guesses([press(0, 105), press(500, 129)]) == ["double_click mail: first second"]
  expect guesses([press(0, 105), each(press(501, 129), press(500, 130))])
    == ["click mail: first", "click mail: first"]
}

test "a double-click that works is one attempt, however far apart its clicks are" {
  log = read([press(0, 105), press(300, 135)], Desk { double_click_distance: 30 })
  expect group(log, hand.typical).roles == [:first, :second]
}

// Something that he sets out to do, and how it goes.
table Episode     | meant: Str     | roles: Str {
  click           | "click"        | "first"
  slip_and_retry  | "click"        | "first retry"
  near_miss       | "click"        | "first correction"
  bounce          | "click"        | "first bounce"
  fling           | "click"        | "first put_back retry"
  double_click    | "double_click" | "first second"
  slow_then_quick | "double_click" | "first second retry second"
  nudge           | "drag"         | "first"
  miss_then_drag  | "drag"         | "first correction"
  right_click     | "other_button" | "first"
}

fn Episode.presses(self, time: Int, x: Int) -> List<Text> {
  match self {
    :click => [press(time, x)]
    :slip_and_retry => [press(time, x, slip: 9), press(time + 1200, x)]
    :near_miss => [press(time, x - 25), press(time + 700, x)]
    :bounce => [press(time, x), press(time + 130, x)]
    :fling => [
      press(time, x, slip: 18),
      press(time + 1000, x + 18, slip: -18),
      press(time + 2000, x),
    ]
    :double_click => [press(time, x), press(time + 300, x + 2)]
    :slow_then_quick => [0, 700, 2000, 2300].map(after => press(time + after, x))
    :nudge => [press(time, x, slip: 6, held: 900)]
    :miss_then_drag => [press(time, x + 25), press(time + 700, x, slip: 200)]
    :right_click => [press(time, x, button: "right")]
  }
}

// Returns the log's events, and what `guesses` should make of them.
fn acted_out(episodes: [(Episode, Bool)]) -> (Text, List<Text>) {
  var events = List<Text>(), meant = List<Text>()
  for i, (episode, is_on_mail) in episodes {
    (name, x) = if is_on_mail { ("mail", 120) } else { ("photo", 320) }
    events.append(episode.presses(5000 * i, x))
    meant.push("{episode.meant} {name}: {episode.roles}")
  }

  (events.join("\n"), meant)
}

test "what he meant is found, whatever he did before and after" (episodes: List<(Episode, Bool)>) {
  (events, meant) = acted_out(episodes)
  expect guesses([events]) == meant
}

// How the middle button is caught as the left one goes down.
type Brush =
  | missing
  | just_after
  | just_before
  | stuck  // It stays down until the next brush, or until he means to press another button.

// Gives the left presses these brushes in turn.
fn brushed(events: Str, brushes: [Brush]) -> Text {
  var lines = List<Text>(), count = 0, is_stuck = false
  for line in events.lines() {
    [time, "down", button, x, y] = line.words().list() else {
      lines.push(line)
      continue
    }

    down = "{time} down middle {x} {y}"
    up = "{time} up middle {x} {y}"
    brush: Brush = if button == "left" { brushes[count % brushes.size] } else { :missing }
    count += 1
    if is_stuck and (brush != :missing or button != "left") {
      lines.push(up)
      is_stuck = false
    }

    lines.push(match brush {
      :missing => copy line
      :just_after => "{line}\n{down}\n{up}"
      :just_before => "{down}\n{line}\n{up}"
      :stuck => "{line}\n{down}"
    })

    if brush == :stuck { is_stuck = true }
  }

  lines.join("\n")
}

test "what he meant is found, however he catches another button" (
  episodes: List<(Episode, Bool)>,
  first: Brush,
  brushes: List<Brush>,
) {
  (events, meant) = acted_out(episodes)
  found = guesses([brushed(events, [first] + brushes)])
  expect found.map(attempt => attempt.replace(" stray", "")) == meant
}

// A press near the left edge of mail, which is at x = 100.
data NearEdge { spot: Spot, pause: Pause, slip: Slip }

table Spot | x: Int {
  far      | 86
  near     | 89
  beside   | 95
  inside   | 102
}

table Pause | ms: Int {
  bounce    | 30
  quick     | 200
  slow      | 1000
}

table Slip | px: Int {
  still    | 0
  shaky    | 8
  fling    | -30
}

fn log_of(pushes: [NearEdge]) -> PointerLog {
  var events = List<Text>(), time = 0
  for push in pushes {
    time += 100 + push.pause.ms
    events.push(press(time, push.spot.x, slip: push.slip.px))
  }

  read([events.join("\n")])
}

test "no attempt begins with a bounce, or in the middle of a double-click" (
  pushes: List<NearEdge>,
) {
  log = log_of(pushes)
  effects = desktop.replay(log.presses, log.settings)
  for attempt in group(log, hand.typical).attempts {
    i = attempt.start
    expect effects[i] != :double_end
    if i > 0 and pushes[i].pause == :bounce {
      expect (pushes[i].spot == :inside) != (pushes[i - 1].spot == :inside)
    }
  }
}

// Nothing after the press that works counts, so what follows it could be blocked and not listed.
// Put-backs have a list of their own, and none of these presses is one.
test "nothing that he does on purpose is part of an attempt that has already worked" (
  pushes: List<NearEdge>,
) {
  log = log_of(pushes)
  effects = desktop.replay(log.presses, log.settings)
  for attempt in group(log, hand.typical).attempts {
    var has_worked = false
    for i in attempt.start..attempt.end {
      if has_worked {
        expect pushes[i].pause == :bounce or effects[i] == :double_end
      }

      press = log.presses[i]
      does_it = match attempt.intention.gesture {
        :click => effects[i] == :click and not press.slid_off()
        :double_click => effects[i] == :double_start
        else => pushes[i].slip == :fling
      }

      if does_it and press.goes_where_meant(attempt.intention) { has_worked = true }
    }
  }
}

// A line that shows a target again, where it was or elsewhere.
table Showing | line: Str {
  mail        | "target mail 100 100 40 40"
  mail_moved  | "target mail 102 100 40 40"
  photo       | "target photo 300 100 40 40"
  bin         | "target bin 500 100 40 40"
}

// A click on mail or just beside it, with a line while the button is held and another afterward.
data Tap { hits: Bool, during: Showing, after: Showing }

test "a click is a miss of a target just if that stays as it is until he hits it" (
  taps: List<Tap>,
) {
  var events = List<Text>()
  for i, Tap { hits, during, after } in taps {
    time = 1000 * i
    x = if hits { 120 } else { 95 }
    events.push("{time} down left {x} 120\n{time} {during.line}\n{time} up left {x} 120")
    events.push("{time} {after.line}")
  }

  log = read([events.join("\n")])
  for attempt in group(log, hand.typical).attempts {
    for i in attempt.start..attempt.end {
      is_aimed_at_mail = taps[i..].find_where(tap => tap.hits) is some(misses)
        and not taps[i..i + misses].any(
          tap => tap.during is :mail | :mail_moved or tap.after is :mail | :mail_moved
        )
      expect (attempt.intention.target == 0) == is_aimed_at_mail
    }
  }
}
