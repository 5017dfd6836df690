// A longer delay or double-click distance can join two clicks that were each meant into a
// double-click, which blocks them both.
import ./attempts { Attempt }
import ./cures
import ./desktop { Settings, is_still, would_join }
import ./scoring { outcomes }
import ./session { Session }

// Says whether this attempt has a press that would be half of a double-click.
pub spec fn has_double_click(session: Session, position: Int, tried: Settings) -> Bool {
  effects = cures.replay(session, tried)
  session.attempts.get(position) is some(attempt)
    and any i in attempt.start..attempt.end { effects[i] is some(:double_start | :double_end) }
}

// Says whether any attempt at these positions has such a press.
pub fn would_double_click(session: Session, tried: Settings, positions: [Int]) -> Bool {
  claim result == positions.any(position => has_double_click(session, position, tried))

  effects = cures.replay(session, tried)
  positions.any(position => {
    attempt = session.attempts[position]
    effects[attempt.start..attempt.end].any(effect => effect is some(:double_start | :double_end))
  })
}

// Says whether the attempt is at a click, and no press of it but press i could be that click.
spec fn rests_on(session: Session, attempt: Attempt, i: Int, tried: Settings) -> Bool {
  attempt.intention.gesture == :click and every j, other in session.log.presses {
    if attempt.owns(j) and j != i {
      not is_still(other, tried) or other.target?.id != attempt.intention.target or other.slid_off()
    }
  }
}

// Two separately meant clicks both fail if the settings would join them. The second escapes only
// where the first has already finished a double-click, since a third click starts afresh.
pub proof fn joined_clicks_fail(session: Session, k: Size, tried: Settings) {
  require k + 1 < session.attempts.size

  spec i = session.attempts[k + 1].start

  require rests_on(session, session.attempts[k], i - 1, tried)
  require would_join(session.log.presses[i - 1], session.log.presses[i], tried)

  claim outcomes(session, tried)[k] == :failed
  claim if cures.replay(session, tried)[i - 1] != :double_end {
    second = outcomes(session, tried)[k + 1]
    second == :failed
      or (second == :on_retry and not rests_on(session, session.attempts[k + 1], i, tried))
  }
}
