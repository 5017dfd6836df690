// Puts a session into words for the helper.
import unicode
import ./attempts { Attempt }
import ./baseline { Baseline }
import ./desktop { Settings }
import ./joined_clicks
import ./log_lines { SettingName }
import ./presses { Intention }
import ./put_backs
import ./recommend { Advice }
import ./scoring { Outcome }
import ./screen { TargetId }
import ./session { Session }

// A task whose presses go on for longer than this may have swallowed what he did after it.
const long_task_ms = 30_000

// The most rows that a list of attempts shows. Where it's none, the list shows them all.
pub type MaxRows = Int where it >= 1, "has to be 1 or more"

// Each list has a limit of its own, since some have to be shown in full.
data RowLimits { blocked: MaxRows?, put_backs: MaxRows?, others: MaxRows? }

// Says whether a report has a table of just the attempts that these settings would block, if there
// are any. If there are more than `max_rows`, it has the first ones, and then counts the rest.
pub spec fn lists_blocked(
  text: [u8],
  baseline: Baseline,
  tried: Settings,
  max_rows: MaxRows?,
) -> Bool {
  blocked = scoring.newly_failing(baseline.now, scoring.outcomes(baseline.session, tried))
  heading = "Deliberate actions that would be blocked"
  (shown, last_line) = shorten(blocked, max_rows)
  blocked.is_empty()
    or text.contains("\n{heading}:\n{attempt_table(baseline, shown, tried)}{last_line}")
}

// Says whether a report has a table of all the attempts whose put-backs these settings would block,
// if there are any.
pub spec fn lists_put_backs(text: [u8], baseline: Baseline, tried: Settings) -> Bool {
  blocked = put_backs.blocked_attempts(baseline.session, tried)
  heading = "Would still be dragged, but putting it back would be blocked"
  blocked.is_empty() or text.contains("\n{heading}:\n{attempt_table(baseline, blocked, none)}")
}

// Lists every attempt, as it went under the log's own settings.
pub fn attempts(session: Session) -> Text {
  hand = session.hand
  limits = "A guessed click moves up to {hand.slip} px in up to {hand.hold} ms. "
    + "A guessed double-click takes up to {hand.pace} ms."
  listing = attempt_table(Baseline(session), all_positions(session), none)
  "{summary(session)}\n{limits}\n\n{listing}"
}

// Says what other settings would do to the recorded attempts.
pub fn replay(session: Session, tried: Settings, max_rows: MaxRows? = none) -> Text {
  spec baseline = Baseline(session)

  claim if would_hide_join(baseline, tried, max_rows) {
    lists_blocked(result, baseline, tried, none)
  } else {
    lists_blocked(result, baseline, tried, max_rows)
  }

  baseline = Baseline(session)
  blocked = if would_hide_join(baseline, tried, max_rows) { none } else { max_rows }
  limits = RowLimits { blocked, put_backs: max_rows, others: max_rows }
  "{summary(session)}\n\n{comparison(baseline, tried, "Tried", limits)}"
}

// Says whether shortening the list of blocked actions could leave out a click that a longer delay
// or double-click distance would join to another. Those always have to be listed.
fn would_hide_join(baseline: Baseline, tried: Settings, max_rows: MaxRows?) -> Bool {
  spec own = baseline.session.log.settings
  spec all_blocked = scoring.newly_failing(baseline.now, scoring.outcomes(baseline.session, tried))

  claim result
    == ((tried.double_click_delay > own.double_click_delay
        or tried.double_click_distance > own.double_click_distance)
      and max_rows is some(shown)
      and any k in shown..all_blocked.size {
        joined_clicks.has_double_click(baseline.session, all_blocked[k], tried)
      })

  most = max_rows else return false
  own = baseline.session.log.settings
  is_longer = tried.double_click_delay > own.double_click_delay
    or tried.double_click_distance > own.double_click_distance
  blocked = baseline.changes(tried).blocked
  is_longer
    and blocked.size > most
    and joined_clicks.would_double_click(baseline.session, tried, blocked[most..])
}

// Whatever either suggestion would block is listed in full, so `max_rows` is for the other lists.
pub fn recommendation(session: Session, advice: Advice, max_rows: MaxRows? = none) -> Text {
  spec baseline = Baseline(session)

  claim lists_blocked(result, baseline, advice.recommended, none)
  claim lists_put_backs(result, baseline, advice.recommended)
  claim lists_put_backs(result, baseline, advice.harmless)

  if session.attempts.is_empty() {
    return "The log has no presses, so keep the current settings.\n"
  }

  var text = "{summary(session)}\n"
  if not session.attempts.any(attempt => attempt.source == :practice) {
    text.add("There's no practice in this log, so all of this rests on guesses.\n")
  }

  changed = changed_by([advice.recommended], session.log.settings)
  if changed.is_empty() {
    text.add("\nKeep the current settings.\n\n")
  } else {
    text.add("\nChange to {describe_settings(advice.recommended, changed)}.\n\n")
  }

  baseline = Baseline(session)
  limits = RowLimits { blocked: none, put_backs: none, others: max_rows }
  text.add(comparison(baseline, advice.recommended, "Recommended", limits))
  if advice.harmless != advice.recommended { text.add(harmless_choice(baseline, advice)) }
  text
}

fn harmless_choice(baseline: Baseline, advice: Advice) -> Text {
  claim lists_put_backs(result, baseline, advice.harmless)

  session = baseline.session
  own = session.log.settings
  harmless = advice.harmless
  if harmless == own { return "\nTo harm nothing, keep the current settings.\n" }

  helped = baseline.changes(harmless).helped
  changed = changed_by([advice.recommended, harmless], own)
  "\nTo harm nothing, use {describe_settings(harmless, changed)}.\n"
    + "That helps {count_attempts(session, helped)}.\n"
    + put_back_section(baseline, harmless, none)
}

fn changed_by(suggestions: [Settings], own: Settings) -> List<SettingName> {
  SettingName.all.filter(name => suggestions.any(each => each.get(name) != own.get(name)))
}

fn describe_settings(settings: Settings, names: [SettingName]) -> Text {
  require not names.is_empty()

  var parts = names.map(name => "a {name.label} of {describe_value(settings, name)}")
  last = parts.remove(parts.size - 1)
  if parts.is_empty() { last } else { "{parts.join(", ")} and {last}" }
}

fn describe_value(settings: Settings, name: SettingName) -> Text {
  "{settings.get(name)} {name.unit}"
}

// Returns a report's first line, and a warning below it for each task that runs on.
fn summary(session: Session) -> Text {
  presses = session.log.presses.size.with_noun("press", "presses")
  var text = "{presses} in {count_attempts(session, all_positions(session))}."
  for attempt in session.attempts {
    first = session.log.presses[attempt.start]
    last = session.log.presses[attempt.end - 1]
    if first.task is some(task) and last.down_at - first.down_at > long_task_ms {
      text.add("\nThe task on line {task.line} runs for more than {long_task_ms / 1000} s. ")
      text.add("Check that its done line isn't missing.")
    }
  }

  text
}

fn all_positions(session: Session) -> List<Int> { List.filled_by(session.attempts.size, i => i) }

fn count_attempts(session: Session, positions: [Int]) -> Text {
  total = positions.size.with_noun("attempt")
  if positions.is_empty() { return total }
  known = positions.count(position => session.attempts[position].source == :practice)
  "{total} ({known.with_commas()} from practice, {(positions.size - known).with_commas()} guessed)"
}

fn comparison(baseline: Baseline, tried: Settings, title: Str, limits: RowLimits) -> Text {
  claim lists_blocked(result, baseline, tried, limits.blocked)
  claim if limits.put_backs is none { lists_put_backs(result, baseline, tried) }

  session = baseline.session
  own = session.log.settings
  before = baseline.now
  after = scoring.outcomes(session, tried)
  changes = scoring.compare(before, after)

  var rows: List<List<Text>> = [["", "Current", title]]
  for name in SettingName.all {
    rows.push([name.label, describe_value(own, name), describe_value(tried, name)])
  }

  for outcome in Outcome.all {
    rows.push([
      outcome.words,
      before.count(each => each == outcome).with_commas(),
      after.count(each => each == outcome).with_commas(),
    ])
  }

  rows.push(["score", scoring.score(before).with_commas(), scoring.score(after).with_commas()])

  var text = unicode.format_table(rows, [:left, :right, :right])
  text.add("\nHelps {count_attempts(session, changes.helped)}.\n")
  text.add("Harms {count_attempts(session, changes.blocked + changes.slowed)}.\n")

  heading = "Deliberate actions that would be blocked"
  text.add(section(baseline, heading, changes.blocked, limits.blocked, harmed_by: tried))
  text.add(put_back_section(baseline, tried, limits.put_backs))
  text.add(
    section(baseline, "Would now need a retry", changes.slowed, limits.others, harmed_by: tried)
  )
  text.add(section(baseline, "Still wouldn't work", changes.still_failing, limits.others))
  text
}

fn put_back_section(baseline: Baseline, tried: Settings, max_rows: MaxRows?) -> Text {
  heading = "Would still be dragged, but putting it back would be blocked"
  section(baseline, heading, put_backs.blocked_attempts(baseline.session, tried), max_rows)
}

// Returns a list of the attempts at these positions, or nothing if there are none. If they're
// `harmed_by` some settings, it also says what would spare each.
fn section(
  baseline: Baseline,
  heading: Str,
  positions: [Int],
  max_rows: MaxRows?,
  harmed_by: Settings? = none,
) -> Text {
  if positions.is_empty() { return "" }
  (shown, last_line) = shorten(positions, max_rows)
  "\n{heading}:\n{attempt_table(baseline, shown, harmed_by)}{last_line}"
}

// Returns the attempts that a list shows, and the line that counts the rest, if there are any.
fn shorten(positions: [Int], max_rows: MaxRows?) -> ([Int], Text) {
  claim result.0 == positions.first_items(max_rows else positions.size)

  // The rows that are shown and the number left out add up to the whole list.
  claim if result.0.size == positions.size {
    result.1 == ""
  } else {
    result.1 == "And {(positions.size - result.0.size).with_commas()} more.\n"
  }

  if max_rows is some(most) and positions.size > most {
    (positions[..most], "And {(positions.size - most).with_commas()} more.\n")
  } else {
    (positions, "")
  }
}

fn attempt_table(baseline: Baseline, positions: [Int], harmed_by: Settings?) -> Text {
  // `lists_blocked` and `lists_put_backs` call this, so they'd still hold if it lost a row. This
  // claim repeats the body to tie them to the claims about the rows.
  claim result
    == unicode.format_table(attempt_rows(baseline, positions, harmed_by), [:right, :right])

  unicode.format_table(attempt_rows(baseline, positions, harmed_by), [:right, :right])
}

fn attempt_rows(baseline: Baseline, positions: [Int], harmed_by: Settings?) -> List<List<Text>> {
  require every position in positions { 0 <= position < baseline.session.attempts.size }
  spec session = baseline.session

  // Below the headings, each attempt has a row with its first line, its intention and its outcome.
  claim result.size == positions.size + 1
  claim every k, position in positions {
    attempt = session.attempts[position]
    result[k + 1] is [line, _, _, meant, now, ..]
      and line == "{session.log.presses[attempt.start].line}"
      and meant == describe_intention(session, attempt.intention)
      and now == baseline.now[position].words
  }

  // Just the rows of harmed attempts have one more cell, which says what would spare them.
  claim every k in 0..positions.size {
    if harmed_by is some(tried) {
      result[k + 1] is [_, _, _, _, _, spared, _]
        and spared == describe_spared(baseline.spared_by(tried, positions)[k])
    } else {
      result[k + 1].size == 6
    }
  }

  var headings: List<Text> = ["Line", "Time", "Source", "Meant", "Now"]
  if harmed_by is not none { headings.push("Spared by keeping") }
  headings.push("What happened")

  session = baseline.session
  sparing = harmed_by.map(tried => baseline.spared_by(tried, positions))
  var rows: List<List<Text>> = [headings]
  for k, position in positions {
    attempt = session.attempts[position]
    first = session.log.presses[attempt.start]
    line = "{first.line}"
    time = clock_time(first.down_at - session.log.started_at)
    source = "{attempt.source}"
    meant = describe_intention(session, attempt.intention)
    now = baseline.now[position].words
    happened = describe_presses(session, attempt)
    rows.push(match sparing {
      some(names) => [line, time, source, meant, now, describe_spared(names[k]), happened]
      none => [line, time, source, meant, now, happened]
    })
  }

  rows
}

fn describe_spared(names: [SettingName]) -> Text {
  if names.is_empty() { "no single setting" } else { names.map(name => name.label).join(" or ") }
}

fn clock_time(ms: Int) -> Text {
  "{ms / 60_000}:{(ms / 1000 % 60).zero_pad(2)}.{ms / 100 % 10}"
}

fn target_name(session: Session, target: TargetId?) -> Str {
  if target is some(id) { session.log.target_names[id] } else { "(background)" }
}

fn describe_intention(session: Session, intention: Intention) -> Text {
  onto = if intention.onto is none { "" } else { " onto {target_name(session, intention.onto)}" }
  "{intention.gesture.word} {target_name(session, intention.target)}{onto}"
}

fn describe_presses(session: Session, attempt: Attempt) -> Text {
  var parts = List<Text>()
  first = session.log.presses[attempt.start]
  approach = first.down_at - first.approach.started_at
  if approach > 0 { parts.push("approached for {approach} ms") }
  for i in attempt.start..attempt.end {
    if describe_press(session, attempt, i) is some(part) { parts.push(part) }
  }

  parts.join(", ")
}

// Returns none for a press that the one before it accounts for.
fn describe_press(session: Session, attempt: Attempt, i: Int) -> Text? {
  press = session.log.presses[i]
  role = session.roles[i]
  if role == :stray { return "stray {press.button} button" }
  if role == :bounce { return "bounced" }
  if role == :put_back { return "put it back" }
  if press.target_id() != attempt.intention.target { return "missed" }

  match session.effects[i] {
    :drag => "dragged {press.reach} px"
    :other_button => "{press.button}-clicked"
    :double_start => "double-clicked"
    :double_end if i > attempt.start and session.roles[i - 1] != :bounce => none
    :double_end => "double-clicked"
    :click if press.slid_off() => "slid off"
    :click if role == :second => {
      first = session.log.presses[..i].last_where(each => each.button == :left)
        else panic("a second click follows a first")
      apart = first.from.distance_to(press.from)
      is_too_far = apart > session.log.settings.double_click_distance
      "clicked after {press.down_at - first.down_at} ms"
        + if is_too_far { " and {apart} px away" } else { "" }
    }
    :click => "clicked"
  }
}

expect clock_time(3_725_999) == "62:05.9"
