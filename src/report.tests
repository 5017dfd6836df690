import ./cures
import ./log_lines { Button }
import ./samples { Desk, press, read }

// Returns "What happened" in the last attempt.
fn what_happened(events: [Str]) -> Text {
  session = Session(read(events))
  describe_presses(session, session.attempts[session.attempts.size - 1])
}

test "a slow double-click is timed from its first click, and not from a stray button" {
  expect what_happened([
    "0 ask double-click mail",
    "0 down left 120 120",
    press(50, 120, held: 10, button: "right"),
    "100 up left 120 120",
    press(700, 120),
  ]) == "clicked, stray right button, clicked after 700 ms"
}

test "a second click is called far away only beyond the log's own double-click distance" {
  first = "0 ask double-click mail\n{press(0, 120, slip: 4)}"
  expect what_happened([first, press(700, 130)]) == "clicked, clicked after 700 ms"
  expect what_happened([first, press(300, 131)]) == "clicked, clicked after 300 ms and 11 px away"
  expect what_happened([first, "300 down left 125 108", "400 up left 125 112"])
    == "clicked, clicked after 300 ms and 12 px away"
}

test "a second click's distance is from the left press before it, and not from a stray button" {
  expect what_happened([
    "0 ask double-click mail",
    "0 down left 120 120",
    press(50, 124, held: 10, button: "right"),
    "100 up left 120 120",
    press(300, 132),
  ]) == "clicked, stray right button, clicked after 300 ms and 12 px away"
}

test "the click that he was asked for isn't called a stray" {
  expect what_happened([
    "0 ask click mail",
    "0 down right 120 120",
    press(10, 120, slip: 8),
    "200 up right 128 120",
  ]) == "stray right button, dragged 8 px"
}

test "a click that comes up outside its target slid off" {
  expect what_happened([press(0, 138, slip: 2)]) == "slid off"
}

test "times count from the log's first timed line" {
  log = read(["90000 target mail 100 100 40 40", press(151_500, 120)], Desk { icons: [] })
  expect attempts(Session(log)).contains("\n   5  1:01.5  guess ")
}

// Something that he does to mail, with a movement of some size.
type Deed = slip | slow_drag | miss_then_drag | fling_part_way_back | fling_too_far_back
type Pixels = Int where 8 <= it <= 40

// Returns a deed's presses, and says whether this drag distance would stop a drag that he makes on
// purpose. He has nothing to put back unless the fling is still a drag.
fn Deed.acted_out(self, time: Int, px: Int, distance: Int) -> (List<Text>, Bool) {
  back = if self == :fling_part_way_back { px * 3 / 4 } else { px * 5 / 4 }
  match self {
    :slip => ([press(time, 120, slip: min(px, 12))], false)
    :slow_drag => ([press(time, 120, slip: px, held: 900)], px <= distance)
    :miss_then_drag =>
      ([press(time, 95), press(time + 700, 120, slip: px, held: 900)], px <= distance)
    :fling_part_way_back | :fling_too_far_back => (
      [press(time, 120, slip: px), press(time + 1000, 120, slip: -back, held: 900)],
      back <= distance < px,
    )
  }
}

// Returns the line numbers in the lists whose headings say that something would be blocked.
fn lines_called_blocked(printed: Str) -> List<Int> {
  lists = printed.split_text("\n\n").filter(part => part.cut('\n').0.ends_with("blocked:"))
  lists.flat_map(list => list.lines().filter_map(row => row.trim().cut(' ').0.to_int())).sorted()
}

test "just the deliberate drags that would be stopped are listed, whatever they're part of" (
  deeds: List<(Deed, Pixels, Bool)>,
  distance: Pixels,
) {
  var events = List<Text>(), stopped = List<Int>()
  for i, (deed, px, then_clicks) in deeds {
    (presses, is_stopped) = deed.acted_out(10_000 * i, px, distance)
    if is_stopped { stopped.push(7 + 2 * events.size) }

    // The click after a put-back that fails is blocked as well, so that attempt is in both lists.
    if is_stopped and deed == :fling_part_way_back and then_clicks {
      stopped.push(7 + 2 * events.size)
    }

    events.append(presses)
    if then_clicks { events.push(press(10_000 * i + 2500, 120)) }
  }

  session = Session(read([events.join("\n")]))
  printed = replay(session, Settings { ..session.log.settings, drag_distance: distance })
  expect lines_called_blocked(printed) == stopped
}

// In a task at a click or double-click, he drags mail away by accident, and later most of the way
// back.
data Accident {
  is_double: Bool,
  px: Pixels,
  held: Millis,
  bounces: List<BounceSlip>,
  meanwhile: List<(Distraction, Millis)>,
  pause: Millis,
}

type Millis = Int where 50 <= it <= 3000
type BounceSlip = Int where 0 <= it <= 4
type Distraction = wander | right_click | middle_click_elsewhere

fn Accident.back(self) -> Int { @px * 3 / 4 }

// Returns its lines and the time that it ends. The put-back is too slow to pass for a slip.
fn Accident.acted_out(self, start: Int) -> (Text, Int) {
  x = 120 + @px
  var time = start + @held
  var lines: List<Text> = [
    "{start} target mail 100 100 40 40",
    "{start} ask {if @is_double { "double-click" } else { "click" }} mail",
    press(start, 120, slip: @px, held: @held),
    "{time} target mail {x - 20} 100 40 40",
  ]

  for slip in @bounces {
    lines.push(press(time + 20, x, slip, held: 30))
    time += 50
  }

  for (distraction, pause) in @meanwhile {
    lines.push(match distraction {
      :wander => "{time + pause} move 900 900"
      :right_click => press(time + pause, x, button: "right")
      :middle_click_elsewhere => press(time + pause, 520, button: "middle")
    })

    time += pause + 100
  }

  lines.push(press(time + @pause, x, slip: -@back(), held: 5000))
  (lines.join("\n"), time + @pause + 5000)
}

test "a put-back in practice is listed just when he'd need it and couldn't, whatever came between" (
  accidents: List<Accident>,
  distance: Pixels,
) {
  var events = "", time = 0, stopped = List<Int>()
  for accident in accidents {
    if accident.back() <= distance < accident.px { stopped.push(9 + events.count("\n")) }
    (lines, end) = accident.acted_out(time + 5000)
    events.add("{lines}\n")
    time = end
  }

  session = Session(read([events]))
  settings = Settings { ..session.log.settings, drag_distance: distance }
  listing = put_back_section(Baseline(session), settings, none).trim()
  expect lines_called_blocked(listing) == stopped
  expect replay(session, settings).contains(listing)
  expect attempts(session).count("put it back") == accidents.size
}

test "a put-back is listed across a stray, and under the settings that harm nothing" {
  session = Session(read([
    "0 down left 120 120",
    press(20, 120, held: 10, button: "right"),
    "100 up left 140 120",
    press(1000, 120, slip: -14, held: 900),
  ]))
  own = session.log.settings
  advice = Advice { recommended: own, harmless: Settings { ..own, drag_distance: 14 } }
  printed = recommendation(session, advice)
  expect lines_called_blocked(printed.cut_text("To harm nothing").1 else "") == [7]
}

test "a put-back that a cure leaves out is still listed if he'd still fling the icon" {
  // The fling bounces twice, and a longer distance makes the double-click of those two bounces.
  session = Session(read([
    "0 ask double-click mail",
    press(0, 110, slip: 20),
    press(120, 130, held: 30),
    press(170, 118, held: 30),
    press(3000, 130, slip: -14, held: 900),
  ]))
  settings = Settings { ..session.log.settings, drag_distance: 14, double_click_distance: 12 }
  expect cures.replay(session, settings) == [:drag, :double_start, :double_end, none]
  expect lines_called_blocked(replay(session, settings)) == [8]
  expect lines_called_blocked(replay(session, Settings { ..settings, drag_distance: 13 })) == []
}

// A run of presses, in a task if he `is_asked`. Each goes down some time after the one before.
data Stretch { is_asked: Bool, pushes: List<(Gap, Button)>, says_done: Bool }

table Gap  | ms: Int {
  short    | 200
  rest     | 29_800
  limit    | 30_000
  too_long | 30_001
}

test "every report begins by pointing out just the tasks that run on" (stretches: List<Stretch>) {
  var events = press(0, 320), warnings = List<Text>(), time = 100, is_open = false
  for Stretch { is_asked, pushes, says_done } in stretches {
    if is_asked {
      events.add("\n{time} ask click mail")
      if pushes.size > 1 and pushes[1..].sum(((gap, _)) => gap.ms) > 30_000 {
        warnings.push(
          "The task on line {7 + events.count("\n")} runs for more than 30 s. "
            + "Check that its done line isn't missing."
        )
      }
    } else if is_open {
      events.add("\n{time} done")
    }

    for (gap, button) in pushes {
      time += gap.ms
      events.add("\n{press(time, 120, button: button.name)}")
    }

    time += 100
    is_open = is_asked and not says_done
    if is_asked and says_done { events.add("\n{time} done") }
  }

  session = Session(read([events]))
  own = session.log.settings
  advice = Advice { recommended: own, harmless: own }
  for printed in [attempts(session), replay(session, own), recommendation(session, advice)] {
    expect printed.lines()[1..].first_items(warnings.size).join("\n") == warnings.join("\n")
    expect printed.count("The task on line") == warnings.size
  }
}

test "any one of the three settings may be enough to spare an attempt" {
  session = Session(read([press(0, 120), "700 ask click mail", press(700, 131, slip: 5)]))
  settings = Settings { drag_distance: 5, double_click_delay: 700, double_click_distance: 11 }
  expect replay(session, settings)
    .contains("  drag distance or double-click delay or double-click distance  clicked\n")
}

test "a setting doesn't spare an attempt that would still need a retry" {
  session = Session(read([
    "0 ask double-click mail",
    press(0, 120),
    press(450, 130),
    press(3000, 120),
    press(3450, 120),
  ]))
  settings = Settings { drag_distance: 4, double_click_delay: 400, double_click_distance: 8 }
  expect scoring.outcomes(session, Settings { ..settings, double_click_delay: 500 }) == [:on_retry]
  expect replay(session, settings).contains("works first time  no single setting  ")
}

test "the advice names what it changes, and the harmless advice what either one changes" {
  session = Session(read([press(0, 120)]))
  own = session.log.settings
  recommended = Settings { ..own, drag_distance: 9, double_click_distance: 12 }
  harmless = Settings { ..own, double_click_delay: 600 }
  lines = recommendation(session, Advice { recommended, harmless }).lines().map(line => "{line}")
  expect lines.has("Change to a drag distance of 9 px and a double-click distance of 12 px.")
  expect lines.has(
    "To harm nothing, use a drag distance of 4 px, a double-click delay of 600 ms "
      + "and a double-click distance of 10 px."
  )
}

test "replay shortens the blocked actions, unless that would hide a click that's joined" {
  // Two clicks that were each meant lie among three nudges.
  session = Session(read([
    press(0, 320, slip: 8, held: 900),
    press(10_000, 120),
    press(10_700, 120),
    press(20_000, 320, slip: 8, held: 900),
    press(30_000, 320, slip: 8, held: 900),
  ]))
  apart = Settings { ..session.log.settings, drag_distance: 8 }
  expect lines_called_blocked(replay(session, apart, 1)) == [7]
  expect replay(session, apart, 1).ends_with("dragged 8 px\nAnd 2 more.\n")

  joined = Settings { ..apart, double_click_delay: 700 }
  expect lines_called_blocked(replay(session, joined)) == [7, 9, 11, 13, 15]
  expect replay(session, joined, 1) == replay(session, joined)
  expect replay(session, joined, 2) == replay(session, joined)
  expect lines_called_blocked(replay(session, joined, 3)) == [7, 9, 11]
  expect replay(session, joined, 3).ends_with("clicked\nAnd 2 more.\n")
}

test "replay lists both clicks that a longer double-click distance would join" {
  session = Session(read([press(0, 120), "300 ask click mail", press(300, 131)]))
  settings = Settings { ..session.log.settings, double_click_distance: 11 }
  expect lines_called_blocked(replay(session, settings, 1)) == [7, 10]
}

test "the rows that are left out are counted with commas" {
  events = List.filled_by(1251, i => press(10_000 * i, 320, slip: 8, held: 900))
  session = Session(read([events.join("\n")]))
  expect replay(session, Settings { ..session.log.settings, drag_distance: 8 }, 1)
    .ends_with("dragged 8 px\nAnd 1,250 more.\n")
}
