// Compares the whole path from a log's text to the report with a slow, plain model. The model is
// written from README.md, and calls none of the program's code.
import ./recommend
import ./report
import ./samples
import ./session { Session }

table Asked    | word: Str {
  click        | "click"
  double_click | "double-click"
  drag         | "drag"
}

table Place | x: Int {
  mail      | 120
  mail_edge | 135
  photo     | 320
}

table Pause | ms: Int {
  quick     | 100
  slow      | 500
  long      | 1500
}

table Slip | px: Int {
  still    | 0
  small    | 3
  shaky    | 8
  far      | 30
}

// Each push is 100 ms long. One that has `asked` begins a new practice task on mail.
data Push { asked: Asked?, place: Place, pause: Pause, slip: Slip }
type Pushes = List<Push> where it.size <= 10

data Timed { task_line: Int, asked: Asked, line: Int, time: Int, x: Int, slip: Int }

fn schedule(pushes: [Push]) -> (Text, List<Timed>) {
  var events = List<Text>(), timed = List<Timed>(), time = 0, line = 7
  var task_line = 0, asked = Asked.click
  for i, push in pushes {
    time += 100 + push.pause.ms
    if i == 0 or push.asked is not none {
      asked = push.asked else :click
      events.push("{time} ask {asked.word} mail")
      task_line = line
      line += 1
    }

    events.push(samples.press(time, push.place.x, slip: push.slip.px))
    timed.push(Timed { task_line, asked, line, time, x: push.place.x, slip: push.slip.px })
    line += 2
  }

  (samples.log_text([events.join("\n")]), timed)
}

data Judged { line: Int, asked: Asked, points: Int }

fn judge(timed: [Timed], distance: Int, delay: Int) -> List<Judged> {
  var did = List<Asked?>()
  for i, now in timed {
    if now.slip > distance {
      did.push(:drag)
    } else if i > 0
        and did[i - 1] == :click
        and timed[i - 1].x == now.x
        and now.time - timed[i - 1].time <= delay {
      did[i - 1] = if timed[i - 1].task_line == now.task_line { :double_click } else { none }
      did.push(none)
    } else {
      did.push(:click)
    }
  }

  var judged = List<Judged>()
  for i, now in timed {
    is_first = i == 0 or timed[i - 1].task_line != now.task_line
    if is_first {
      judged.push(Judged { line: now.line, asked: now.asked, points: 0 })
    }

    last_x = if now.asked == :click { now.x + now.slip } else { now.x }
    edit task = judged[judged.size - 1]
    if task.points == 0 and did[i] == now.asked and last_x < 140 {
      task.points = if is_first { 3 } else { 2 }
    }
  }

  judged
}

fn total(judged: [Judged]) -> Int { judged.sum(each => each.points) }

fn blocked(before: [Judged], after: [Judged]) -> List<Judged> {
  before.filter(
    was => was.points > 0 and after.any(now => now.line == was.line and now.points == 0)
  )
}

// Returns the line numbers in the report's list of blocked actions.
fn listed_as_blocked(text: Str) -> List<Int> {
  listing = text.cut_text("would be blocked:\n").1 else return []
  listing.cut_text("\n\n").0.lines().filter_map(row => (try row.words().first()).to_int())
}

test "the advice and its report match the model" (pushes: Pushes) {
  set_time_limit(120s)
  if pushes.is_empty() { return }
  (text, timed) = schedule(pushes)
  session = Session(samples.read_text(text))
  advice = recommend.advise(session)
  printed = report.recommendation(session, advice)

  before = judge(timed, 4, 500)
  after = judge(timed, advice.recommended.drag_distance, advice.recommended.double_click_delay)
  expect blocked(before, after).all(each => each.asked == :drag)
  expect listed_as_blocked(printed) == blocked(before, after).map(each => each.line)

  // Any other setting treats the generated slips and pauses as one of these does.
  var best = 0
  for distance in [1, 4, 8, 30] {
    for delay in [200, 600, 1600] {
      tried = judge(timed, distance, delay)
      if blocked(before, tried).all(each => each.asked == :drag) { best = max(best, total(tried)) }
    }
  }

  expect total(after) == best

  var helped = 0, harmed = 0
  for i, was in before {
    if after[i].points > was.points { helped += 1 }
    if after[i].points < was.points { harmed += 1 }
  }

  expect printed.contains("Helps {helped} attempt") and printed.contains("Harms {harmed} attempt")
  expect printed.lines().any(row => row.words().list().join(" ") == "score {total(before)} {best}")
}
