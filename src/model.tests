// Compares the whole path from a log's text to the report with a slow, plain model. The model is
// written from README.md, and calls none of the program's code.
import ./desktop { Settings }
import ./recommend
import ./report
import ./samples
import ./session { Session }

table Asked    | word: Str {
  click        | "click"
  double_click | "double-click"
  drag         | "drag"
}

table Place | x: Int {
  mail      | 120
  mail_edge | 135
  photo     | 320
}

table Pause | ms: Int {
  bounce    | 49
  hasty     | 50
  quick     | 100
  slow      | 500
  long      | 1500
}

table Slip     | px: Int | button: Str {
  still        | 0       | "left"
  small        | 3       | "left"
  shaky        | 8       | "left"
  shakier      | 12      | "left"
  far          | 30      | "left"
  wrong_button | 0       | "right"
}

// Any other drag distance treats the generated slips as one of these does.
const distances: List<Size> = [1, 4, 8, 12, 30]

// Each push is 100 ms long. One that has `asked` begins a new practice task on mail.
data Push { asked: Asked?, place: Place, pause: Pause, slip: Slip }
type Pushes = List<Push> where it.size <= 10

data Timed { task_line: Int, asked: Asked, line: Int, time: Int, x: Int, slip: Int, is_left: Bool }

fn schedule(pushes: [Push]) -> (Text, List<Timed>) {
  var events = List<Text>(), timed = List<Timed>(), time = 0, line = 7
  var task_line = 0, asked = Asked.click
  for i, push in pushes {
    time += 100 + push.pause.ms
    if i == 0 or push.asked is not none {
      asked = push.asked else :click
      events.push("{time} ask {asked.word} mail")
      task_line = line
      line += 1
    }

    events.push(samples.press(time, push.place.x, slip: push.slip.px, button: push.slip.button))
    is_left = push.slip.button == "left"
    timed.push(Timed { task_line, asked, line, time, x: push.place.x, slip: push.slip.px, is_left })
    line += 2
  }

  (samples.log_text([events.join("\n")]), timed)
}

// Returns what each press does, or none if it's nothing that he could have been asked for.
fn actions(timed: [Timed], distance: Int, delay: Int) -> List<Asked?> {
  var did = List<Asked?>()
  for i, now in timed {
    if not now.is_left {
      did.push(none)
    } else if now.slip > distance {
      did.push(:drag)
    } else if i > 0
        and did[i - 1] == :click
        and timed[i - 1].x == now.x
        and now.time - timed[i - 1].time <= delay {
      did[i - 1] = if timed[i - 1].task_line == now.task_line { :double_click } else { none }
      did.push(none)
    } else {
      did.push(:click)
    }
  }

  did
}

// Returns the presses that he'd still have made under these settings.
fn remaining(recorded: [Timed], distance: Int, delay: Int) -> List<Timed> {
  var kept = List<Timed>(), left_out = List<Timed>()
  for now in recorded {
    if left_out.has(now) { continue }
    kept.push(now)
    is_cured = now.asked == :click
      and now.slip > 4
      and now.x + now.slip < 140
      and actions(kept, distance, delay)[kept.size - 1] == :click
    if not is_cured { continue }

    later = recorded.filter(
      each => each.task_line == now.task_line and each.line > now.line and each.is_left
    )
    if later.first() is some(next) and next.time - (now.time + 100) >= 50 { left_out.extend(later) }
  }

  kept
}

data Judged { line: Int, asked: Asked, points: Int }

fn judge(recorded: [Timed], distance: Int, delay: Int) -> List<Judged> {
  timed = remaining(recorded, distance, delay)
  did = actions(timed, distance, delay)
  var judged = List<Judged>()
  for i, now in timed {
    is_first = i == 0 or timed[i - 1].task_line != now.task_line
    if is_first {
      judged.push(Judged { line: now.line, asked: now.asked, points: 0 })
    }

    last_x = if now.asked == :click { now.x + now.slip } else { now.x }
    edit task = judged[judged.size - 1]
    if task.points == 0 and did[i] == now.asked and last_x < 140 {
      task.points = if is_first { 3 } else { 2 }
    }
  }

  judged
}

fn total(judged: [Judged]) -> Int { judged.sum(each => each.points) }

fn blocked(before: [Judged], after: [Judged]) -> List<Judged> {
  before.filter(
    was => was.points > 0 and after.any(now => now.line == was.line and now.points == 0)
  )
}

// Returns the line numbers in the report's list of blocked actions.
fn listed_as_blocked(text: Str) -> List<Int> {
  listing = text.cut_text("would be blocked:\n").1 else return []
  listing.cut_text("\n\n").0.lines().filter_map(row => (try row.words().first()).to_int())
}

test "the advice and its report match the model" (pushes: Pushes) {
  set_time_limit(120s)
  if pushes.is_empty() { return }
  (text, timed) = schedule(pushes)
  session = Session(samples.read_text(text))
  advice = recommend.advise(session)
  printed = report.recommendation(session, advice)

  before = judge(timed, 4, 500)
  after = judge(timed, advice.recommended.drag_distance, advice.recommended.double_click_delay)
  expect blocked(before, after).all(each => each.asked == :drag)
  expect listed_as_blocked(printed) == blocked(before, after).map(each => each.line)

  var best = 0
  for distance in distances {
    for delay in 200..=2000 by 50 {
      tried = judge(timed, distance, delay)
      if blocked(before, tried).all(each => each.asked == :drag) { best = max(best, total(tried)) }
    }
  }

  expect total(after) == best

  var helped = 0, harmed = 0
  for i, was in before {
    if after[i].points > was.points { helped += 1 }
    if after[i].points < was.points { harmed += 1 }
  }

  expect printed.contains("Helps {helped} attempt") and printed.contains("Harms {harmed} attempt")
  expect printed.lines().any(row => row.words().list().join(" ") == "score {total(before)} {best}")
}

// A slip that can be cured is seldom drawn, so this puts one between any other presses.
test "the verdicts around a slip match the model" (earlier: Pushes, pause: Pause, later: Pushes) {
  slip = Push { asked: :click, place: :mail, pause, slip: :shaky }
  (text, timed) = schedule(earlier + [slip] + later)
  session = Session(samples.read_text(text))
  for drag_distance in distances {
    for delay in [100, 200, 500, 800, 2000, 5000] {
      settings = Settings { ..session.log.settings, drag_distance, double_click_delay: delay }
      expect session.outcomes(settings).map(outcome => Int(outcome.points))
        == judge(timed, drag_distance, delay).map(each => each.points)
    }
  }
}
