import ./samples { press, read }

pub fn judged(events: [Str], drag_distance: Size = 4, delay: Size = 500) -> List<Outcome> {
  session = Session(read(events))
  outcomes(session, Settings { ..session.log.settings, drag_distance, double_click_delay: delay })
}

test "a longer drag distance saves a slip, and blocks a nudge" {
  slip = "{press(0, 120, slip: 8)}\n{press(1500, 120)}"
  nudge = press(9000, 320, slip: 9, held: 900)
  expect judged([slip, nudge], drag_distance: 7) == [:on_retry, :first_time]
  expect judged([slip, nudge], drag_distance: 8) == [:first_time, :first_time]
  expect judged([slip, nudge], drag_distance: 9) == [:first_time, :failed]
}

test "a longer delay saves a slow double-click, and blocks two separate clicks" {
  events = [
    "0 ask double-click mail",
    press(0, 120),
    press(700, 120),
    "5000 ask click bin",
    press(5000, 520),
    "5500 ask click bin",
    press(5800, 520),
  ].join("\n")
  expect judged([events], delay: 699) == [:failed, :first_time, :first_time]
  expect judged([events], delay: 700) == [:first_time, :first_time, :first_time]
  expect judged([events], delay: 800) == [:first_time, :failed, :failed]
}

test "a double-click can't borrow the next attempt's press" {
  expect judged(["0 ask double-click mail", press(0, 120), "100 ask click mail", press(200, 120)])
    == [:failed, :failed]
}

test "a gesture has to begin and end in the right place" {
  expect judged(["0 ask click mail", press(0, 320)]) == [:failed]
  expect judged(["0 ask click mail", press(0, 138, slip: 2)]) == [:failed]
  expect judged(["0 ask click mail", press(0, 120, button: "right")]) == [:failed]
  expect judged(["0 ask drag photo bin", press(0, 320, slip: 100), press(900, 320, slip: 200)])
    == [:on_retry]
  expect judged([press(0, 120, slip: 50, button: "right")]) == [:first_time]
}

test "each pair of outcomes goes in the right list" {
  before = Outcome.all.flat_map(each => List.filled(3, each))
  after = List.filled_by(9, i => Outcome.all[i % 3])
  expect compare(before, after)
    == Changes { helped: [3, 6, 7], blocked: [2, 5], slowed: [1], still_failing: [8] }
  expect score(after) == 15
}

test "a joined click isn't blocked if another press of its attempt still works" {
  events = [
    "0 ask click bin\n{press(0, 520)}\n700 ask click bin",
    press(700, 520),
    press(3000, 520),
  ]
  expect judged([events.join("\n")], delay: 699) == [:first_time, :first_time]
  expect judged([events.join("\n")], delay: 700) == [:failed, :on_retry]
}

test "a joined click isn't blocked if its bounce then works" {
  events = "{press(0, 520)}\n{press(700, 520)}\n{press(830, 520)}"
  expect judged([events], delay: 699) == [:first_time, :failed]
  expect judged([events], delay: 700) == [:failed, :on_retry]
}

// A press after he's asked to drag mail. It may come back to where it began.
data Pull { px: Pixels, is_on_mail: Bool, is_left: Bool, comes_back: Bool }
type Pixels = Int where 0 <= it <= 20

test "just a long enough pull is the drag that he was asked for" (
  first: Pull,
  later: List<Pull>,
  distance: Pixels,
) {
  pulls = [first] + later
  var events = "0 ask drag mail"
  for i, Pull { px, is_on_mail, is_left, comes_back } in pulls {
    time = 5000 * i
    x = if is_on_mail { 120 } else { 320 }
    button = if is_left { "left" } else { "right" }
    events.add("\n{time} down {button} {x} 120\n{time} move {x + px} 120")
    events.add("\n{time + 100} up {button} {if comes_back { x } else { x + px }} 120")
  }

  lengths = pulls.map(pull => if pull.is_on_mail and pull.is_left { Int(pull.px) } else { 0 })
  at = lengths.find_where(px => px > max(3, distance) and lengths.all(other => 2 * px >= other))
  expected: Outcome = if at is none { :failed } else if at == 0 { :first_time } else { :on_retry }
  expect judged([events], drag_distance: distance) == [expected]
}
