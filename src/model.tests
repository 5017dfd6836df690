// Compares the whole path from a log's text to the report with a slow, plain model. The model is
// written from README.md and NOTES.md. All that it takes from the program is what was guessed
// outside practice, and which presses put an icon back.
import unicode
import ./desktop { Settings }
import ./offers { Offer }
import ./recommend
import ./report
import ./samples { Desk }
import ./scoring
import ./session { Session }

table Icon | center: Int {
  mail     | 120
  photo    | 320
  bin      | 520
}

// A line that may come before a press.
table Prompt    | words: Str {
  done          | "done"
  click         | "ask click mail"
  click_photo   | "ask click photo"
  double_click  | "ask double-click mail"
  drag          | "ask drag mail"
  drag_to_photo | "ask drag mail photo"
}

table Place   | x: Int {
  mail        | 120
  mail_nearby | 130
  mail_edge   | 135
  beside_mail | 140
  photo       | 320
}

table Pause | ms: Int {
  bounce    | 49
  hasty     | 50
  quick     | 100
  slow      | 500
  long      | 1500
  away      | 5000
}

table Slip     | px: Int | held: Int | button: Str {
  still        | 0       | 100       | "left"
  small        | 3       | 100       | "left"
  shaky        | 8       | 100       | "left"
  shakier      | 12      | 100       | "left"
  nudge        | 8       | 900       | "left"
  far          | 30      | 100       | "left"
  nudge_back   | -8      | 900       | "left"
  back         | -17     | 900       | "left"
  next_icon    | 200     | 900       | "left"
  wrong_button | 0       | 100       | "right"
}

fn Slip.reach(self) -> Int { @px.abs() }

// The log's own settings. The second delay isn't one of the search's steps.
table Desktop | distance: Size | delay: Size | spread: Size {
  usual       | 4              | 500         | 10
  generous    | 10             | 730         | 10
  strict      | 4              | 500         | 4
}

fn Desktop.settings(self) -> Settings {
  Settings { drag_distance: @distance, double_click_delay: @delay, double_click_distance: @spread }
}

// Any other drag distance treats the generated slips as one of these does, and is a larger change.
const distances: List<Size> = [2, 4, 7, 8, 10, 12, 17, 30]
const usual_spreads: List<Size> = [8, 12, 16, 24, 32]

data Push { prompt: Prompt?, place: Place, pause: Pause, slip: Slip }
type Pushes = List<Push> where it.size <= 10

// An attempt, which is known by the line of its first press.
data Aim { line: Int, source: Text, verb: Text, icon: Icon?, onto: Icon? = none }
data Timed { aim: Aim, line: Int, time: Int, x: Int, slip: Slip, puts_back: Bool = false }
data Recording { desktop: Desktop, presses: List<Timed> }

fn record(desktop: Desktop, pushes: [Push]) -> (Session, Recording) {
  desk = Desk {
    drag_distance: desktop.distance,
    double_click_delay: desktop.delay,
    double_click_distance: desktop.spread,
  }

  var text = desk.log([])
  guessed = Aim { line: 0, source: "guess", verb: "", icon: none }
  var presses = List<Timed>(), time = 0, aim = copy guessed
  for push in pushes {
    time += push.pause.ms
    words = (push.prompt?.words else "").words().list()
    if words is ["ask", verb, icon, ..] {
      text.add("{time} {words.join(" ")}\n")
      line = text.count("\n") + 1
      onto = Icon.from_name(words.get(3) else "")
      aim = Aim { line, source: "practice", verb, icon: Icon.from_name(icon), onto }
    } else if push.prompt == :done and aim != guessed {
      text.add("{time} done\n")
      aim = guessed
    }

    Push { place, slip, .. } = push
    presses.push(Timed { aim, line: text.count("\n") + 1, time, x: place.x, slip })
    text.add("{samples.press(time, place.x, slip.px, slip.held, slip.button)}\n")
    time += slip.held
  }

  session = Session(samples.read_text(text))
  fill_in_guesses(edit presses, session)
  (session, Recording { desktop, presses })
}

fn fill_in_guesses(edit presses: List<Timed>, session: Session) {
  for i, role in session.roles { presses[i].puts_back = role == :put_back }
  for attempt in session.attempts {
    line = presses[attempt.start].line
    for edit press in presses[attempt.start..attempt.end] {
      if press.aim.source != "guess" { continue }
      icon = attempt.intention.target.map(id => Icon.all[id])
      press.aim = Aim { line, source: "guess", verb: attempt.intention.gesture.word, icon }
    }
  }
}

fn icon_at(x: Int) -> Icon? {
  Icon.all.first_where(icon => icon.center - 20 <= x < icon.center + 20)
}

// Returns the verb for what each press does, or "" if it's nothing that he could have meant.
fn actions(timed: [Timed], settings: Settings) -> List<Str> {
  var did = List<Str>()
  for i, now in timed {
    if now.slip.button != "left" {
      did.push("right- or middle-click")
    } else if now.slip.reach() > settings.drag_distance {
      did.push("drag")
    } else if i > 0
        and did[i - 1] == "click"
        and icon_at(timed[i - 1].x) == icon_at(now.x)
        and (timed[i - 1].x - now.x).abs() <= settings.double_click_distance
        and now.time - timed[i - 1].time <= settings.double_click_delay {
      did[i - 1] = if timed[i - 1].aim == now.aim { "double-click" } else { "" }
      did.push("")
    } else {
      did.push("click")
    }
  }

  did
}

fn does_the_job(press: Timed, did: Str) -> Bool {
  released_on = icon_at(press.x + press.slip.px)
  did == press.aim.verb
    and icon_at(press.x) == press.aim.icon
    and (did != "click" or press.aim.icon is none or released_on == press.aim.icon)
    and (press.aim.onto is none or released_on == press.aim.onto)
}

// Says whether a press goes too short a way to be the drag that he was asked for.
fn is_wobble(press: Timed, all: [Timed]) -> Bool {
  aim = press.aim
  if aim.source != "practice" or aim.verb != "drag" or aim.onto is not none { return false }
  tries = all.filter(
    each => each.aim == aim and each.slip.button == "left" and icon_at(each.x) == aim.icon
  )
  press.slip.reach() <= 3 or tries.any(each => each.slip.reach() > 2 * press.slip.reach())
}

// Returns the presses that he'd still have made under these settings.
fn remaining(recording: Recording, settings: Settings) -> List<Timed> {
  var kept = List<Timed>(), left_out = List<Timed>()
  for now in recording.presses {
    if left_out.has(now) { continue }
    kept.push(now)
    did = actions(kept, settings)
    is_cured_slip = now.aim.verb == "click"
      and not now.puts_back
      and now.slip.reach() > recording.desktop.distance
      and does_the_job(now, did[kept.size - 1])
    is_cured_pair = now.aim.verb == "double-click"
      and kept.last_items(2) is [first, second]
      and first.aim == now.aim
      and does_the_job(first, did[kept.size - 2])
      and not first.puts_back
      and not second.puts_back
      and actions([first, second], recording.desktop.settings())[0] != "double-click"
    if not is_cured_slip and not is_cured_pair { continue }

    later = recording.presses.filter(
      each => each.aim == now.aim and each.line > now.line and each.slip.button == "left"
    )
    if later.first() is some(next) and next.time - (now.time + now.slip.held) >= 50 {
      left_out.extend(later)
    }
  }

  kept
}

fn Timed.was_drag(self, recording: Recording) -> Bool {
  @slip.button == "left" and @slip.reach() > recording.desktop.distance
}

// He's stuck if he'd still drag an icon away, but couldn't put it back.
data Judged { aim: Aim, points: Int, is_stuck: Bool = false }

fn judge(recording: Recording, settings: Settings) -> List<Judged> {
  timed = remaining(recording, settings)
  did = actions(timed, settings)
  var judged = List<Judged>(), has_dragged = false
  for i, now in timed {
    is_first = now.line == now.aim.line
    if is_first { judged.push(Judged { aim: now.aim, points: 0 }) }
    edit attempt = judged[judged.size - 1]
    is_lost_put_back = now.puts_back and did[i] != "drag"
    if is_lost_put_back and has_dragged { attempt.is_stuck = true }
    if now.was_drag(recording) { has_dragged = did[i] == "drag" }
    if attempt.is_stuck or is_lost_put_back { continue }
    if did[i] == "double-click" and timed[i + 1].puts_back { continue }
    if attempt.points == 0 and does_the_job(now, did[i]) and not is_wobble(now, recording.presses) {
      attempt.points = if is_first { 3 } else { 2 }
    }
  }

  // A put-back that's left out is still one that he'd need, if the drag before it is still there.
  drags = recording.presses.filter(each => each.was_drag(recording))
  for i, now in drags {
    if not now.puts_back or timed.has(now) or now.slip.reach() > settings.drag_distance { continue }
    if timed.find(drags[i - 1]) is some(fling) and did[fling] == "drag" {
      for edit attempt in judged {
        if attempt.aim == now.aim { attempt.is_stuck = true }
      }
    }
  }

  judged
}

// An attempt's points under the log's own settings, and under others.
data Change { aim: Aim, before: Int, after: Int, is_stuck: Bool }

fn changes(recording: Recording, settings: Settings) -> List<Change> {
  before = judge(recording, recording.desktop.settings())
  after = judge(recording, settings)
  List.filled_by(before.size, i => Change {
    aim: before[i].aim,
    before: before[i].points,
    after: after[i].points,
    is_stuck: after[i].is_stuck,
  })
}

fn Change.is_blocked(self) -> Bool { @before > 0 and @after == 0 }

// A lower rank is better. It's none for settings that may not be suggested.
fn rank(recording: Recording, settings: Settings, may_harm: Bool) -> List<Int>? {
  all = changes(recording, settings)
  practice = all.filter(each => each.aim.source == "practice")
  harmed = all.count(each => each.after < each.before)
  if practice.sum(each => each.after - each.before) < 0 { return none }
  if practice.any(each => each.is_blocked() and each.aim.verb != "drag") { return none }
  if harmed > 0 and not may_harm { return none }

  change = 50 * (settings.drag_distance - recording.desktop.distance).abs()
    + (settings.double_click_delay - recording.desktop.delay).abs()
    + 50 * (settings.double_click_distance - recording.desktop.spread).abs()
  Settings { drag_distance, double_click_delay, double_click_distance } = settings
  [
    -all.sum(each => each.after),
    harmed,
    change,
    drag_distance,
    double_click_delay,
    double_click_distance,
  ]
}

fn counted(changed: [Change]) -> Text {
  known = changed.count(each => each.aim.source == "practice")
  sources = " ({known} from practice, {changed.size - known} guessed)"
  changed.size.with_noun("attempt") + if changed.is_empty() { "" } else { sources }
}

table verdict(points: Int) -> Str {
  3    => "works first time"
  2    => "needs a retry"
  else => "doesn't work"
}

fn Change.row(self) -> Text {
  icon = @aim.icon?.name else "(background)"
  onto = if @aim.onto is some(destination) { " onto {destination}" } else { "" }
  "{@aim.line}|{@aim.source}|{@aim.verb} {icon}{onto}|{verdict(@before)}"
}

fn cells(row: Str) -> List<Str> {
  row.split_text("  ").map(cell => cell.trim()).filter(cell => not cell.is_empty())
}

// Returns the rows of one of the report's lists, without "Time" and "What happened".
fn listed(printed: Str, heading: Str) -> List<Text> {
  listing = printed.cut_text("\n{heading}:\n").1 else return []
  listing.cut_text("\n\n").0.lines()[1..].map(row => {
    match cells(row) {
      [line, _, source, meant, now, _] => "{line}|{source}|{meant}|{now}"
      [line, _, source, meant, now, spared, _] => "{line}|{source}|{meant}|{now}|{spared}"
      else => panic("a row has six or seven cells")
    }
  })
}

const blocked_heading = "Deliberate actions that would be blocked"
const stuck_heading = "Would still be dragged, but putting it back would be blocked"

fn stuck_rows(all: [Change]) -> List<Text> {
  all.filter(each => each.is_stuck).map(each => each.row())
}

// Returns the row of an attempt that's harmed, which ends with the settings that would spare it.
fn harmed_row(recording: Recording, tried: Settings, harmed: Change) -> Text {
  own = recording.desktop
  var names = List<Str>()
  for (name, kept) in [
    ("drag distance", Settings { ..tried, drag_distance: own.distance }),
    ("double-click delay", Settings { ..tried, double_click_delay: own.delay }),
    ("double-click distance", Settings { ..tried, double_click_distance: own.spread }),
  ] {
    if judge(recording, kept).any(each => each.aim == harmed.aim and each.points >= harmed.before) {
      names.push(name)
    }
  }

  "{harmed.row()}|{if names.is_empty() { "no single setting" } else { names.join(" or ") }}"
}

fn expect_comparison(printed: Str, recording: Recording, settings: Settings) {
  all = changes(recording, settings)
  expect listed(printed, stuck_heading) == stuck_rows(all)
  expect listed(printed, blocked_heading)
    == all.filter(each => each.is_blocked()).map(each => harmed_row(recording, settings, each))
  expect listed(printed, "Would now need a retry")
    == all
      .filter(each => each.before == 3 and each.after == 2)
      .map(each => harmed_row(recording, settings, each))
  expect listed(printed, "Still wouldn't work")
    == all.filter(each => each.before == 0 and each.after == 0).map(each => each.row())

  expect printed.contains("\nHelps {counted(all.filter(each => each.after > each.before))}.\n")
  expect printed.contains("\nHarms {counted(all.filter(each => each.after < each.before))}.\n")

  rows = printed.lines().map(row => cells(row).join("|"))
  expect rows.has("score|{all.sum(each => each.before)}|{all.sum(each => each.after)}")
  for points in [3, 2, 0] {
    before = all.count(each => each.before == points)
    expect rows.has("{verdict(points)}|{before}|{all.count(each => each.after == points)}")
  }
}

// Cuts each list of a whole report down to `rows`, unless its heading is one of those to keep.
fn shortened(whole: Str, rows: Int, keep: [Str]) -> Text {
  parts = whole.trim_suffix("\n").split_text("\n\n").map(part => {
    lines = part.lines()
    left_out = lines.size - 2 - rows
    if left_out <= 0 or not lines[0].ends_with(":") or keep.has(lines[0].trim_suffix(":")) {
      return "{part}"
    }

    shown = lines[1..rows + 2].map(row => cells(row).map(cell => "{cell}"))
    "{lines[0]}\n{unicode.format_table(shown, [:right, :right])}And {left_out} more."
  })

  "{parts.join("\n\n")}\n"
}

// Says whether a longer delay or distance would join a blocked click that's past the first `rows`.
fn hides_join(recording: Recording, settings: Settings, rows: Int) -> Bool {
  own = recording.desktop
  if settings.double_click_delay <= own.delay and settings.double_click_distance <= own.spread {
    return false
  }

  blocked = changes(recording, settings).filter(each => each.is_blocked()).map(each => each.aim)
  timed = remaining(recording, settings)
  for i, did in actions(timed, settings) {
    if did is "" | "double-click" and blocked.find(timed[i].aim) is some(at) and at >= rows {
      return true
    }
  }

  false
}

// Names the settings that either `settings` or `other` changes, with their values in `settings`.
fn described(settings: Settings, other: Settings, own: Desktop) -> Text {
  var parts = List<Text>()
  if settings.drag_distance != own.distance or other.drag_distance != own.distance {
    parts.push("a drag distance of {settings.drag_distance} px")
  }

  if settings.double_click_delay != own.delay or other.double_click_delay != own.delay {
    parts.push("a double-click delay of {settings.double_click_delay} ms")
  }

  if settings.double_click_distance != own.spread or other.double_click_distance != own.spread {
    parts.push("a double-click distance of {settings.double_click_distance} px")
  }

  if parts is [drag, delay, spread] { "{drag}, {delay} and {spread}" } else { parts.join(" and ") }
}

fn expect_advice(desktop: Desktop, pushes: [Push], offer: Offer = Offer {}) {
  (session, recording) = record(desktop, pushes)
  own = session.log.settings
  advice = recommend.advise(session, offer)

  drags = [desktop.distance] + (offer.drag_distances else distances)
  delays = [desktop.delay] + (offer.delays else List.filled_by(37, step => Size(200 + 50 * step)))
  spreads = [desktop.spread]
    + (offer.double_click_distances else usual_spreads.filter(px => px > desktop.spread))
  choices = drags.flat_map(drag_distance => {
    delays.flat_map(double_click_delay => {
      spreads.map(double_click_distance => Settings {
        drag_distance,
        double_click_delay,
        double_click_distance,
      })
    })
  })

  for (chosen, may_harm) in [(advice.recommended, true), (advice.harmless, false)] {
    expect rank(recording, chosen, may_harm)
      == choices.filter_map(choice => rank(recording, choice, may_harm)).min()
  }

  printed = report.recommendation(session, advice)
  expect printed.contains(
    if advice.recommended == own {
      "\nKeep the current settings.\n"
    } else {
      "\nChange to {described(advice.recommended, own, desktop)}.\n"
    }
  )

  for rows in 1..=3 {
    expect report.recommendation(session, advice, rows)
      == shortened(printed, rows, [blocked_heading, stuck_heading])
  }

  all = changes(recording, advice.recommended)
  (comparison, rest) = printed.cut_text("\nTo harm nothing, ")
  expect_comparison(comparison, recording, advice.recommended)

  harmless = changes(recording, advice.harmless)
  helped = harmless.filter(each => each.after > each.before)
  second_choice = if all.all(each => each.after >= each.before) {
    ""
  } else if advice.harmless == own {
    "keep the current settings.\n"
  } else {
    "use {described(advice.harmless, advice.recommended, desktop)}.\nThat helps {counted(helped)}.\n"
  }

  expect (rest else "").cut_text("\n{stuck_heading}:\n").0 == second_choice
  if rest is some(text) { expect listed(text, stuck_heading) == stuck_rows(harmless) }
}

test "the advice and its report match the model" (desktop: Desktop, first: Push, pushes: Pushes) {
  set_time_limit(120s)
  expect_advice(desktop, [first] + pushes)
}

// Advice that harms something is seldom drawn, so this adds slips whose cure blocks a nudge.
test "advice that has a cost matches the model" (pushes: Pushes) {
  set_time_limit(120s)
  slip = Push { prompt: :done, place: :mail, pause: :away, slip: :shakier }
  expect_advice(:usual, pushes + [slip, Push { ..slip, slip: :nudge }, slip, slip])
}

// A few values for one setting, or none to leave it its default ones.
type Notch = Int where 0 <= it <= 16
type Notches = List<Notch> where it.size <= 4

fn scaled(notches: Notches?, scale: Int) -> List<Size>? {
  (try notches).map(notch => Size(scale * notch))
}

// A double-click that lands apart is seldom drawn, so this adds one.
test "the advice within an offer matches the model" (
  desktop: Desktop,
  pushes: Pushes,
  pause: Pause,
  drags: Notches?,
  delays: Notches?,
  spreads: Notches?,
) {
  set_time_limit(120s)
  first = Push { prompt: :double_click, place: :mail, pause: :away, slip: :still }
  second = Push { prompt: none, place: :mail_edge, pause, slip: :small }
  expect_advice(desktop, pushes + [first, second], Offer {
    drag_distances: scaled(drags, 1),
    delays: scaled(delays, 75),
    double_click_distances: scaled(spreads, 1),
  })
}

fn expect_replays(desktop: Desktop, pushes: [Push]) {
  (session, recording) = record(desktop, pushes)
  for drag_distance in distances + [200] {
    for double_click_delay in [100, 200, 500, 800, 2000, 5000] {
      for double_click_distance in [desktop.spread, 0, 15] {
        settings = Settings { drag_distance, double_click_delay, double_click_distance }
        expect scoring.outcomes(session, settings).map(outcome => Int(outcome.points))
          == changes(recording, settings).map(each => each.after)
        expect_comparison(report.replay(session, settings), recording, settings)
      }
    }
  }
}

// A slip that can be cured is seldom drawn, so this puts one between any other presses.
test "the replays around a slip match the model" (
  desktop: Desktop,
  earlier: Pushes,
  pause: Pause,
  later: Pushes,
) {
  set_time_limit(120s)
  slip = Push {
    prompt: :click,
    place: :mail,
    pause,
    slip: if desktop == :generous { :shakier } else { :shaky },
  }

  expect_replays(desktop, earlier + [slip] + later)
}

// So is a double-click that can be cured. This one may slip, be slow, land apart or just work.
test "the replays around a double-click match the model" (
  desktop: Desktop,
  earlier: Pushes,
  pause: Pause,
  slips: (Bool, Bool),
  lands_apart: Bool,
  later: Pushes,
) {
  set_time_limit(120s)
  first = Push {
    prompt: :double_click,
    place: :mail,
    pause: :slow,
    slip: if slips.0 { :shakier } else { :still },
  }

  second = Push {
    prompt: none,
    place: if lands_apart { :mail_edge } else { :mail },
    pause,
    slip: if slips.1 { :shakier } else { :still },
  }

  expect_replays(desktop, earlier + [first, second] + later)
}

// An accidental drag, and how he undoes it.
table Fling    | away: Slip | back: Slip {
  small        | :shakier   | :nudge_back
  too_far_back | :shakier   | :back
  off_the_icon | :far       | :back
}

fn Fling.pushes(self, prompt: Prompt, pause: Pause) -> List<Push> {
  [
    Push { prompt, place: :mail, pause: :away, slip: @away },
    Push { prompt: none, place: :mail, pause, slip: @back },
  ]
}

// A fling that's put back is seldom drawn too, so these put one in any task, or in none.
test "the replays around a put-back match the model" (
  desktop: Desktop,
  earlier: Pushes,
  prompt: Prompt,
  fling: Fling,
  pause: Pause,
  later: Pushes,
) {
  set_time_limit(120s)
  expect_replays(desktop, earlier + fling.pushes(prompt, pause) + later)
}

test "the advice after a put-back matches the model" (prompt: Prompt, fling: Fling, later: Pushes) {
  set_time_limit(120s)
  expect_advice(:usual, fling.pushes(prompt, :slow) + later)
}

// In a task, a put-back can come long after its fling, and other presses can come between them.
test "the replays around a late put-back match the model" (
  desktop: Desktop,
  is_double: Bool,
  fling: Fling,
  between: List<(Place, Bool)>,
  later: Pushes,
) {
  set_time_limit(120s)
  both = fling.pushes(if is_double { :double_click } else { :click }, :away)
  others = between.first_items(3).map(((place, is_left)) => Push {
    prompt: none,
    place,
    pause: :bounce,
    slip: if is_left { :small } else { :wrong_button },
  })

  expect_replays(desktop, both[..1] + others + both[1..] + later)
}

// Long lists are seldom drawn, so this does everything twice.
test "a shortened replay matches the model" (
  desktop: Desktop,
  pushes: Pushes,
  prompt: Prompt,
  fling: Fling,
) {
  set_time_limit(120s)
  round = pushes + fling.pushes(prompt, :slow)
  (session, recording) = record(desktop, round + round)
  for drag_distance in [2, desktop.distance, 10, 17] {
    for double_click_delay in [100, desktop.delay, 2000] {
      for double_click_distance in [desktop.spread, 15] {
        settings = Settings { drag_distance, double_click_delay, double_click_distance }
        whole = report.replay(session, settings)
        for rows in 1..=3 {
          keep: List<Str> = if hides_join(recording, settings, rows) {
            [blocked_heading]
          } else {
            []
          }

          expect report.replay(session, settings, rows) == shortened(whole, rows, keep)
        }
      }
    }
  }
}
