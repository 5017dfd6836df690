// Puts a session into words for the helper.
import unicode
import ./attempts { Attempt }
import ./desktop { Settings }
import ./joined_clicks
import ./log_lines { SettingName }
import ./presses { Intention }
import ./put_backs
import ./recommend { Advice }
import ./scoring { Outcome }
import ./screen { TargetId }
import ./session { Session }

// A task whose presses go on for longer than this may have swallowed what he did after it.
const long_task_ms = 30_000

// The most rows that a list of attempts shows. Where it's none, the list shows them all.
pub type MaxRows = Int where it >= 1, "has to be 1 or more"

// Each list has a limit of its own, since some have to be shown in full.
data RowLimits { blocked: MaxRows?, put_backs: MaxRows?, others: MaxRows? }

// Says whether a report has a table of just the attempts that these settings would block, if there
// are any. If there are more than `max_rows`, it has the first ones, and then counts the rest.
pub spec fn lists_blocked(
  text: [u8],
  session: Session,
  settings: Settings,
  max_rows: MaxRows?,
) -> Bool {
  now = scoring.outcomes(session, session.log.settings)
  blocked = scoring.newly_failing(now, scoring.outcomes(session, settings))
  heading = "Deliberate actions that would be blocked"
  (shown, last_line) = shorten(blocked, max_rows)
  blocked.is_empty()
    or text.contains("\n{heading}:\n{harm_table(session, settings, shown)}{last_line}")
}

// Says whether a report has a table of all the attempts whose put-backs these settings would block,
// if there are any.
pub spec fn lists_put_backs(text: [u8], session: Session, settings: Settings) -> Bool {
  blocked = put_backs.blocked_attempts(session, settings)
  now = scoring.outcomes(session, session.log.settings)
  heading = "Would still be dragged, but putting it back would be blocked"
  blocked.is_empty() or text.contains("\n{heading}:\n{attempt_table(session, blocked, now)}")
}

// Lists every attempt, as it went under the log's own settings.
pub fn attempts(session: Session) -> Text {
  hand = session.hand
  limits = "A guessed click moves up to {hand.slip} px in up to {hand.hold} ms. "
    + "A guessed double-click takes up to {hand.pace} ms."
  listing =
    attempt_table(session, all_positions(session), scoring.outcomes(session, session.log.settings))
  "{summary(session)}\n{limits}\n\n{listing}"
}

// Says what other settings would do to the recorded attempts.
pub fn replay(session: Session, settings: Settings, max_rows: MaxRows? = none) -> Text {
  claim if would_hide_join(session, settings, max_rows) {
    lists_blocked(result, session, settings, none)
  } else {
    lists_blocked(result, session, settings, max_rows)
  }

  blocked = if would_hide_join(session, settings, max_rows) { none } else { max_rows }
  limits = RowLimits { blocked, put_backs: max_rows, others: max_rows }
  "{summary(session)}\n\n{comparison(session, settings, "Tried", limits)}"
}

// Says whether shortening the list of blocked actions could leave out a click that a longer delay
// or double-click distance would join to another. Those always have to be listed.
fn would_hide_join(session: Session, settings: Settings, max_rows: MaxRows?) -> Bool {
  spec own = session.log.settings
  spec all_blocked =
    scoring.newly_failing(scoring.outcomes(session, own), scoring.outcomes(session, settings))

  claim result
    == ((settings.double_click_delay > own.double_click_delay
        or settings.double_click_distance > own.double_click_distance)
      and max_rows is some(shown)
      and any k in shown..all_blocked.size {
        joined_clicks.has_double_click(session, all_blocked[k], settings)
      })

  most = max_rows else return false
  own = session.log.settings
  is_longer = settings.double_click_delay > own.double_click_delay
    or settings.double_click_distance > own.double_click_distance
  blocked =
    scoring.compare(scoring.outcomes(session, own), scoring.outcomes(session, settings)).blocked
  is_longer
    and blocked.size > most
    and joined_clicks.would_double_click(session, settings, blocked[most..])
}

// Whatever either suggestion would block is listed in full, so `max_rows` is for the other lists.
pub fn recommendation(session: Session, advice: Advice, max_rows: MaxRows? = none) -> Text {
  claim lists_blocked(result, session, advice.recommended, none)
  claim lists_put_backs(result, session, advice.recommended)
  claim lists_put_backs(result, session, advice.harmless)

  if session.attempts.is_empty() {
    return "The log has no presses, so keep the current settings.\n"
  }

  var text = "{summary(session)}\n"
  if not session.attempts.any(attempt => attempt.source == :practice) {
    text.add("There's no practice in this log, so all of this rests on guesses.\n")
  }

  changed = changed_by([advice.recommended], session.log.settings)
  if changed.is_empty() {
    text.add("\nKeep the current settings.\n\n")
  } else {
    text.add("\nChange to {describe_settings(advice.recommended, changed)}.\n\n")
  }

  limits = RowLimits { blocked: none, put_backs: none, others: max_rows }
  text.add(comparison(session, advice.recommended, "Recommended", limits))
  if advice.harmless != advice.recommended { text.add(harmless_choice(session, advice)) }
  text
}

fn harmless_choice(session: Session, advice: Advice) -> Text {
  claim lists_put_backs(result, session, advice.harmless)

  own = session.log.settings
  harmless = advice.harmless
  if harmless == own { return "\nTo harm nothing, keep the current settings.\n" }

  helped =
    scoring.compare(scoring.outcomes(session, own), scoring.outcomes(session, harmless)).helped
  changed = changed_by([advice.recommended, harmless], own)
  "\nTo harm nothing, use {describe_settings(harmless, changed)}.\n"
    + "That helps {count_attempts(session, helped)}.\n"
    + put_back_section(session, harmless, none)
}

fn changed_by(suggestions: [Settings], own: Settings) -> List<SettingName> {
  SettingName.all.filter(name => suggestions.any(each => each.get(name) != own.get(name)))
}

fn describe_settings(settings: Settings, names: [SettingName]) -> Text {
  require not names.is_empty()

  var parts = names.map(name => "a {name.label} of {describe_value(settings, name)}")
  last = parts.remove(parts.size - 1)
  if parts.is_empty() { last } else { "{parts.join(", ")} and {last}" }
}

fn describe_value(settings: Settings, name: SettingName) -> Text {
  "{settings.get(name)} {name.unit}"
}

// Returns a report's first line, and a warning below it for each task that runs on.
fn summary(session: Session) -> Text {
  presses = session.log.presses.size.with_noun("press", "presses")
  var text = "{presses} in {count_attempts(session, all_positions(session))}."
  for attempt in session.attempts {
    first = session.log.presses[attempt.start]
    last = session.log.presses[attempt.end - 1]
    if first.task is some(task) and last.down_at - first.down_at > long_task_ms {
      text.add("\nThe task on line {task.line} runs for more than {long_task_ms / 1000} s. ")
      text.add("Check that its done line isn't missing.")
    }
  }

  text
}

fn all_positions(session: Session) -> List<Int> { List.filled_by(session.attempts.size, i => i) }

fn count_attempts(session: Session, positions: [Int]) -> Text {
  total = positions.size.with_noun("attempt")
  if positions.is_empty() { return total }
  known = positions.count(position => session.attempts[position].source == :practice)
  "{total} ({known.with_commas()} from practice, {(positions.size - known).with_commas()} guessed)"
}

fn comparison(session: Session, settings: Settings, title: Str, limits: RowLimits) -> Text {
  claim lists_blocked(result, session, settings, limits.blocked)
  claim if limits.put_backs is none { lists_put_backs(result, session, settings) }

  own = session.log.settings
  before = scoring.outcomes(session, own)
  after = scoring.outcomes(session, settings)
  changes = scoring.compare(before, after)

  var rows: List<List<Text>> = [["", "Current", title]]
  for name in SettingName.all {
    rows.push([name.label, describe_value(own, name), describe_value(settings, name)])
  }

  for outcome in Outcome.all {
    rows.push([
      outcome.words,
      before.count(each => each == outcome).with_commas(),
      after.count(each => each == outcome).with_commas(),
    ])
  }

  rows.push(["score", scoring.score(before).with_commas(), scoring.score(after).with_commas()])

  var text = unicode.format_table(rows, [:left, :right, :right])
  text.add("\nHelps {count_attempts(session, changes.helped)}.\n")
  text.add("Harms {count_attempts(session, changes.blocked + changes.slowed)}.\n")

  heading = "Deliberate actions that would be blocked"
  text.add(harm_section(session, heading, settings, changes.blocked, limits.blocked))
  text.add(put_back_section(session, settings, limits.put_backs))
  text.add(harm_section(session, "Would now need a retry", settings, changes.slowed, limits.others))
  text.add(section(session, "Still wouldn't work", changes.still_failing, before, limits.others))
  text
}

fn put_back_section(session: Session, settings: Settings, max_rows: MaxRows?) -> Text {
  heading = "Would still be dragged, but putting it back would be blocked"
  now = scoring.outcomes(session, session.log.settings)
  section(session, heading, put_backs.blocked_attempts(session, settings), now, max_rows)
}

fn section(
  session: Session,
  heading: Str,
  positions: [Int],
  outcomes: [Outcome],
  max_rows: MaxRows?,
) -> Text {
  if positions.is_empty() { return "" }
  (shown, last_line) = shorten(positions, max_rows)
  "\n{heading}:\n{attempt_table(session, shown, outcomes)}{last_line}"
}

fn harm_section(
  session: Session,
  heading: Str,
  settings: Settings,
  positions: [Int],
  max_rows: MaxRows?,
) -> Text {
  if positions.is_empty() { return "" }
  (shown, last_line) = shorten(positions, max_rows)
  "\n{heading}:\n{harm_table(session, settings, shown)}{last_line}"
}

// Returns the attempts that a list shows, and the line that counts the rest, if there are any.
fn shorten(positions: [Int], max_rows: MaxRows?) -> ([Int], Text) {
  claim result.0 == positions.first_items(max_rows else positions.size)

  // The rows that are shown and the number left out add up to the whole list.
  claim if result.0.size == positions.size {
    result.1 == ""
  } else {
    result.1 == "And {(positions.size - result.0.size).with_commas()} more.\n"
  }

  if max_rows is some(most) and positions.size > most {
    (positions[..most], "And {(positions.size - most).with_commas()} more.\n")
  } else {
    (positions, "")
  }
}

fn harm_table(session: Session, settings: Settings, positions: [Int]) -> Text {
  claim result == unicode.format_table(harm_rows(session, settings, positions), [:right, :right])

  unicode.format_table(harm_rows(session, settings, positions), [:right, :right])
}

// Returns the rows of attempts that these settings harm, which also say what would spare each.
fn harm_rows(session: Session, settings: Settings, positions: [Int]) -> List<List<Text>> {
  require every position in positions { 0 <= position < session.attempts.size }

  claim result.size == positions.size + 1
  claim every k, position in positions {
    attempt = session.attempts[position]
    result[k + 1] is [line, _, _, meant, now, spared, _]
      and line == "{session.log.presses[attempt.start].line}"
      and meant == describe_intention(session, attempt.intention)
      and now == scoring.outcomes(session, session.log.settings)[position].words
      and spared == describe_spared(scoring.spared_by(session, settings, positions)[k])
  }

  column = 5
  var rows = attempt_rows(session, positions, scoring.outcomes(session, session.log.settings))
  rows[0].insert(column, "Spared by keeping")
  for k, names in scoring.spared_by(session, settings, positions) {
    rows[k + 1].insert(column, describe_spared(names))
  }

  rows
}

fn describe_spared(names: [SettingName]) -> Text {
  if names.is_empty() { "no single setting" } else { names.map(name => name.label).join(" or ") }
}

fn attempt_table(session: Session, positions: [Int], outcomes: [Outcome]) -> Text {
  claim result == unicode.format_table(attempt_rows(session, positions, outcomes), [:right, :right])

  unicode.format_table(attempt_rows(session, positions, outcomes), [:right, :right])
}

fn attempt_rows(session: Session, positions: [Int], outcomes: [Outcome]) -> List<List<Text>> {
  // Below the headings, each attempt has a row with its first line, its intention and its outcome.
  claim result.size == positions.size + 1
  claim every k, position in positions {
    attempt = session.attempts[position]
    result[k + 1] is [line, _, _, meant, now, _]
      and line == "{session.log.presses[attempt.start].line}"
      and meant == describe_intention(session, attempt.intention)
      and now == outcomes[position].words
  }

  var rows: List<List<Text>> = [["Line", "Time", "Source", "Meant", "Now", "What happened"]]
  for position in positions {
    attempt = session.attempts[position]
    first = session.log.presses[attempt.start]
    rows.push([
      "{first.line}",
      clock_time(first.down_at - session.log.started_at),
      "{attempt.source}",
      describe_intention(session, attempt.intention),
      outcomes[position].words,
      describe_presses(session, attempt),
    ])
  }

  rows
}

fn clock_time(ms: Int) -> Text {
  "{ms / 60_000}:{(ms / 1000 % 60).zero_pad(2)}.{ms / 100 % 10}"
}

fn target_name(session: Session, target: TargetId?) -> Str {
  if target is some(id) { session.log.target_names[id] } else { "(background)" }
}

fn describe_intention(session: Session, intention: Intention) -> Text {
  onto = if intention.onto is none { "" } else { " onto {target_name(session, intention.onto)}" }
  "{intention.gesture.word} {target_name(session, intention.target)}{onto}"
}

fn describe_presses(session: Session, attempt: Attempt) -> Text {
  var parts = List<Text>()
  first = session.log.presses[attempt.start]
  approach = first.down_at - first.approach.started_at
  if approach > 0 { parts.push("approached for {approach} ms") }
  for i in attempt.start..attempt.end {
    if describe_press(session, attempt, i) is some(part) { parts.push(part) }
  }

  parts.join(", ")
}

// Returns none for a press that the one before it accounts for.
fn describe_press(session: Session, attempt: Attempt, i: Int) -> Text? {
  press = session.log.presses[i]
  role = session.roles[i]
  if role == :stray { return "stray {press.button} button" }
  if role == :bounce { return "bounced" }
  if role == :put_back { return "put it back" }
  if press.target_id() != attempt.intention.target { return "missed" }

  match session.effects[i] {
    :drag => "dragged {press.reach} px"
    :other_button => "{press.button}-clicked"
    :double_start => "double-clicked"
    :double_end if i > attempt.start and session.roles[i - 1] != :bounce => none
    :double_end => "double-clicked"
    :click if press.slid_off() => "slid off"
    :click if role == :second => {
      first = session.log.presses[..i].last_where(each => each.button == :left)
        else panic("a second click follows a first")
      apart = first.from.distance_to(press.from)
      is_too_far = apart > session.log.settings.double_click_distance
      "clicked after {press.down_at - first.down_at} ms"
        + if is_too_far { " and {apart} px away" } else { "" }
    }
    :click => "clicked"
  }
}

expect clock_time(3_725_999) == "62:05.9"
