import ./samples { press, read }
import ./scoring

// The log's own settings are 4 px and 500 ms.
fn effects_of(events: [Str], drag_distance: Size = 10) -> List<Effect?> {
  session = Session(read(events))
  settings = Settings { ..session.log.settings, drag_distance, double_click_delay: 800 }
  replay(session, settings)
}

const ask = "0 ask click mail"
const slip = press(0, 120, slip: 8)

test "only a press that was a drag, and no longer is, leaves out its retry" {
  expect effects_of([ask, slip, press(700, 120)], drag_distance: 8) == [:click, none]
  expect effects_of([ask, slip, press(700, 120)], drag_distance: 7) == [:drag, :click]
  expect effects_of([ask, press(0, 120, slip: 4), press(700, 120)]) == [:double_start, :double_end]
}

test "a slip is cured by itself only in an attempt at a click" {
  gesture = each("double-click", "drag")
  expect effects_of(["0 ask {gesture} mail", slip, press(700, 120)]) == [:double_start, :double_end]
}

test "a press that puts an icon back isn't cured" {
  back = press(1000, 130, slip: -20, held: 900)
  expect effects_of([press(0, 120, slip: 30), back, press(3000, 120)], drag_distance: 30)
    == [:click, :click, :click]
}

test "a slip on another target isn't cured" {
  expect effects_of([ask, press(0, 320, slip: 8), press(700, 120)]) == [:click, :click]
}

test "a slip on the background is cured, though it has no outline" {
  expect effects_of([press(0, 220, slip: 8), press(700, 220)]) == [:click, none]
}

test "a cure leaves out every later left press, and no other" {
  expect effects_of([ask, slip, press(200, 320), press(400, 120, button: "right"), press(600, 120)])
    == [:click, none, :other_button, none]
}

test "only the next left press can be a bounce" {
  brush = press(110, 120, held: 10, button: "right")
  expect effects_of([ask, slip, brush, press(149, 120)]) == [:click, :other_button, :click]
  expect effects_of([ask, slip, brush, press(150, 120)]) == [:click, :other_button, none]
  expect effects_of([ask, slip, press(300, 120), press(410, 120)]) == [:click, none, none]
}

test "a later slip can be cured after one that bounced" {
  expect effects_of([ask, slip, press(120, 120), press(400, 120, slip: 8), press(700, 120)])
    == [:double_start, :double_end, :click, none]
}

test "the next attempt's slip is judged against the last press that remains" {
  // The second slip is within the delay of the first retry, but not of the first slip.
  again = "900 ask click mail\n{press(900, 120, slip: 8)}\n{press(1500, 120)}"
  expect effects_of([ask, slip, press(700, 120), again]) == [:click, none, :click, none]
}

test "a cured click still joins a separately meant one that's within the delay" {
  expect effects_of([ask, slip, press(300, 120), "800 ask click mail", press(800, 120)])
    == [:double_start, none, :double_end]
}

const ask_double = "0 ask double-click mail"
const slow_pair = "{press(0, 120)}\n{press(700, 120)}"

test "only a double-click that failed, on the target that he meant, leaves out its retry" {
  retry = press(2000, 120)
  expect effects_of([ask_double, slow_pair, retry]) == [:double_start, :double_end, none]
  expect effects_of([
    each(
      "{ask_double}\n{press(0, 120, slip: 4)}\n{press(500, 130, slip: 4)}",
      "0 ask double-click photo\n{slow_pair}",
      "0 ask drag mail\n{slow_pair}",
      "{ask}\n{slow_pair}",
      "{press(0, 120)}\n100 ask double-click mail\n{press(700, 120)}",
    ),
    retry,
  ]) == [:double_start, :double_end, :click]
}

test "a guessed double-click is cured too" {
  expect effects_of([slow_pair, press(2000, 120), press(2300, 120)])
    == [:double_start, :double_end, none, none]
}

test "a double-click isn't cured if either press puts an icon back" {
  back = press(200, 120, slip: -8, held: 601)
  retry = press(3000, 120)
  expect effects_of([ask_double, slip, back, retry]) == [:double_start, :double_end, :click]
  expect effects_of([ask_double, press(0, 120, slip: 12), back, press(900, 120), retry])
    == [:drag, :double_start, :double_end, :click]
}

test "a bounce stays after a cured double-click, and a later one can still be cured" {
  expect effects_of([ask_double, slow_pair, press(850, 120)]) == [:double_start, :double_end, none]
  expect effects_of([ask_double, slow_pair, press(849, 120), press(1500, 120), press(3000, 120)])
    == [:double_start, :double_end, :double_start, :double_end, none]
}

// A try that fails under the log's own settings, and works at 10 px, 800 ms and 16 px.
table Failure    | asked: Str     | slip: Int | second: (Int, Int, Int)? {
  slipped        | "click"        | 8         | none
  first_dragged  | "double-click" | 8         | (300, 120, 0)
  second_dragged | "double-click" | 0         | (300, 120, 8)
  too_slow       | "double-click" | 0         | (700, 120, 0)
  too_far_apart  | "double-click" | 0         | (300, 135, 0)
}

type Pause = Int where 50 <= it <= 1000
type Slip = Int where 0 <= it <= 15

test "retries that he wouldn't have made change nothing for any attempt" (
  tasks: List<(Failure, List<(Pause, Slip)>, Pause)>,
) {
  var retried = "", unretried = "", time = 0
  for (failure, retries, pause) in tasks {
    var tried = "{time} ask {failure.asked} mail\n{press(time, 120, failure.slip)}\n"
    if failure.second is some((after, x, px)) {
      time += after
      tried.add("{press(time, x, px)}\n")
    }

    retried.add(tried)
    unretried.add(tried)
    for (gap, px) in retries {
      time += 100 + gap
      retried.add("{press(time, 120, px)}\n")
    }

    time += 100 + pause
    separate_click = "{time} ask click mail\n{press(time, 120)}\n"
    retried.add(separate_click)
    unretried.add(separate_click)
    time += 5000
  }

  settings = Settings { drag_distance: 10, double_click_delay: 800, double_click_distance: 16 }
  expect scoring.outcomes(Session(read([retried])), settings)
    == scoring.outcomes(Session(read([unretried])), settings)
}
