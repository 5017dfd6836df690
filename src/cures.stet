// Replays a log without the retries that other settings would have spared him. A click or
// double-click that failed is *cured* if it would now work, so that he'd have stopped there.
// cure_rules.stet states this for the claims, and a function here has its twin's name there.
import ./attempts { Attempt }
import ./cure_rules { begins_with_cure, has_reached, leaves_out_retries, pairs_up }
import ./desktop { Effect, Settings }
import ./presses { is_bounce }
import ./session { Session }

// Returns what the desktop makes of each press, or none for a press that's left out. This takes one
// pass, since leaving out a retry can decide whether the next attempt's slip is cured.
pub fn replay(session: Session, tried: Settings) -> List<Effect?> {
  spec may_cure = not tried.is_within(session.log.settings)

  claim never panics  // The proofs that call this have to know that it returns.
  claim result.size == session.log.presses.size
  claim every attempt in session.attempts {
    if begins_with_cure(session, attempt, tried) { result[attempt.start] == :click }
  }

  claim every attempt in session.attempts {
    leaves_out_retries(session, attempt, tried, result, attempt.end)
  }

  // Nothing else that he did is lost, and nothing at all unless a setting is raised.
  claim may_cure or every effect in result { effect is not none }
  claim every attempt in session.attempts {
    every i in attempt.start..attempt.end {
      if result[i] is none {
        i > attempt.start
          and session.log.presses[i].button == :left
          and match attempt.intention.gesture {
            :click => tried.drag_distance > session.log.settings.drag_distance
            :double_click => i > attempt.start + 1
            else => false
          }
      }
    }
  }

  // The presses that remain follow the desktop's rules, as if the others had never been made.
  claim every i, press in session.log.presses {
    if result[i] is some(effect) {
      (effect == :other_button) == (press.button != :left)
        and (effect == :drag) == (press.button == :left and press.reach > tried.drag_distance)
    }
  }

  claim pairs_up(result, session.log.presses, tried)
  claim every i in 0..result.size {
    if result[i] == :double_start {
      any j in i + 1..result.size { result[j] is not none }
    }
  }

  // The prover can find some of these invariants itself. They stay to show why the pairs are right.
  spec var last = -1
  var effects = List<Effect?>.filled(session.log.presses.size, none), previous: Effect? = none
  for at, attempt in session.attempts {
    spec reached = session.attempts[..at].last()?.end else 0

    invariant every done in session.attempts[..at] { done.end <= session.attempts[at - 1].end }
    invariant if at < session.attempts.size
        and begins_with_cure(session, session.attempts[at], tried) {
      previous != :double_start
    }

    invariant pairs_up(effects, session.log.presses, tried)
    invariant has_reached(effects, session.log.presses, tried, previous, last, reached)

    var i = attempt.start, has_stopped = false
    while i < attempt.end {
      invariant if begins_with_cure(session, attempt, tried) {
        if i == attempt.start {
          previous != :double_start
        } else {
          effects[attempt.start] == :click
        }
      }

      invariant pairs_up(effects, session.log.presses, tried)
      invariant has_reached(effects, session.log.presses, tried, previous, last, i)
      invariant may_cure or every j in 0..i { effects[j] is not none }
      invariant every done in session.attempts[..at] {
        leaves_out_retries(session, done, tried, effects, done.end)
      }

      invariant leaves_out_retries(session, attempt, tried, effects, i)
      invariant has_stopped == any cure in attempt.start..i {
        cure_rules.ends_cure(session, attempt, cure, tried, effects)
      }

      invariant if has_stopped and i < attempt.end { session.log.presses[i].button != :left }

      has_stopped = has_stopped or ends_cure(session, attempt, i, tried, previous)
      var next = i + 1
      while has_stopped and next < attempt.end and session.log.presses[next].button == :left {
        next += 1
      }

      previous =
        desktop.effect(previous, session.log.presses[i], session.log.presses[next..], tried)
      effects[i] = previous
      spec last = i
      i = next
    }
  }

  effects
}

// Says whether he'd stop after press i. `previous` is the effect of the last press that remains
// before it.
fn ends_cure(
  session: Session,
  attempt: Attempt,
  i: Size,
  tried: Settings,
  previous: Effect?,
) -> Bool {
  is_cured = if previous == :double_start {
    ends_failed_pair(session, attempt, i)
  } else {
    is_cured_slip(session, attempt, i, tried)
  }

  is_cured and not bounces(session, attempt, i)
}

// Says whether press i was a drag, and by itself would be the click that he meant.
fn is_cured_slip(session: Session, attempt: Attempt, i: Size, tried: Settings) -> Bool {
  press = session.log.presses[i]
  attempt.intention.gesture == :click
    and desktop.drags(press, session.log.settings)
    and not desktop.drags(press, tried)
    and press.goes_where_meant(attempt.intention)
    and not press.slid_off()
    and session.roles[i] != :put_back
}

// Given that press i would now finish a double-click, says whether that's the one that he meant,
// and the two presses made none under the log's own tried.
fn ends_failed_pair(session: Session, attempt: Attempt, i: Size) -> Bool {
  if attempt.intention.gesture != :double_click or i == attempt.start { return false }
  own = session.log.settings
  first = session.log.presses[i - 1]
  second = session.log.presses[i]
  (desktop.drags(first, own) or not desktop.completes_double_click(first, second, own))
    and first.goes_where_meant(attempt.intention)
    and session.roles[i - 1] != :put_back
    and session.roles[i] != :put_back
}

// He can't help a bounce, so it would have come even after a click that worked.
fn bounces(session: Session, attempt: Attempt, i: Size) -> Bool {
  presses = session.log.presses
  presses[i + 1..attempt.end].first_where(press => press.button == :left) is some(next)
    and is_bounce(presses[i], next)
}

// Unless a setting is raised above the log's own, this replay is just the desktop's.
pub proof fn matches_desktop(session: Session, tried: Settings) {
  require tried.is_within(session.log.settings)

  claim every i in 0..session.log.presses.size {
    replay(session, tried)[i] == desktop.replay(session.log.presses, tried)[i]
  }
}
