// Puts a session into words for the helper.
import unicode
import ./attempts { Attempt }
import ./presses { Intention }
import ./scoring { Outcome }
import ./screen { TargetId }
import ./session { Session }

// Lists every attempt, as it went under the log's own settings.
pub fn attempts(session: Session) -> Text {
  hand = session.hand
  limits = "A guessed click moves up to {hand.slip} px in up to {hand.hold} ms. "
    + "A guessed double-click takes up to {hand.pace} ms."
  everything = List.filled_by(session.attempts.size, i => i)
  listing = attempt_table(session, everything, session.outcomes(session.log.settings))
  "{summary(session)}\n{limits}\n\n{listing}"
}

fn summary(session: Session) -> Text {
  presses = session.log.presses.size.with_noun("press", "presses")
  total = session.attempts.size
  known = session.attempts.count(attempt => attempt.source == :practice)
  "{presses} in {total.with_noun("attempt")}: "
    + "{known.with_commas()} from practice and {(total - known).with_commas()} guessed."
}

// Has a row for the attempt at each of `positions`.
fn attempt_table(session: Session, positions: [Int], outcomes: [Outcome]) -> Text {
  var rows: List<List<Text>> = [["Line", "Time", "Source", "Meant", "Now", "What happened"]]
  for position in positions {
    attempt = session.attempts[position]
    first = session.log.presses[attempt.start]
    rows.push([
      "{first.line}",
      clock_time(first.down_at - session.log.started_at),
      "{attempt.source}",
      describe_intention(session, attempt.intention),
      outcomes[position].words,
      describe_presses(session, attempt),
    ])
  }

  unicode.format_table(rows, [:right, :right])
}

fn clock_time(ms: Int) -> Text {
  "{ms / 60_000}:{(ms / 1000 % 60).zero_pad(2)}.{ms / 100 % 10}"
}

fn target_name(session: Session, target: TargetId?) -> Str {
  if target is some(id) { session.log.target_names[id] } else { "(background)" }
}

fn describe_intention(session: Session, intention: Intention) -> Text {
  onto = if intention.onto is none { "" } else { " onto {target_name(session, intention.onto)}" }
  "{intention.gesture.word} {target_name(session, intention.target)}{onto}"
}

fn describe_presses(session: Session, attempt: Attempt) -> Text {
  var parts = List<Text>()
  first = session.log.presses[attempt.start]
  approach = first.down_at - first.approach.started_at
  if approach > 0 { parts.push("approached for {approach} ms") }
  for i in attempt.start..attempt.end {
    if describe_press(session, attempt, i) is some(part) { parts.push(part) }
  }

  parts.join(", ")
}

// Returns none for a press that the one before it accounts for.
fn describe_press(session: Session, attempt: Attempt, i: Int) -> Text? {
  press = session.log.presses[i]
  role = session.roles[i]
  if role == :stray { return "stray {press.button} button" }
  if role == :bounce { return "bounced" }
  if role == :put_back { return "put it back" }
  if press.target_id() != attempt.intention.target { return "missed" }

  match session.effects[i] {
    :drag => "dragged {press.reach} px"
    :other_button => "{press.button}-clicked"
    :double_start => "double-clicked"
    :double_end if i > attempt.start and session.roles[i - 1] != :bounce => none
    :double_end => "double-clicked"
    :click if press.slid_off() => "slid off"
    :click if role == :second =>
      "clicked after {press.down_at - session.log.presses[i - 1].down_at} ms"
    :click => "clicked"
  }
}

expect clock_time(3_725_999) == "62:05.9"
