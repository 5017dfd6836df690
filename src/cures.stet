// Replays a log without the retries that other settings would have spared him. A click or
// double-click that failed is *cured* if it would now work, so that he'd have stopped there.
//
// cure_rules.stet says the same for the claims, under the same names, and has the proofs.
import ./attempts { Attempt }
import ./cure_rules { has_reached, leaves_out_retries, pairs_up }
import ./desktop { Effect, Settings }
import ./presses { is_bounce }
import ./session { Session }

// Returns what the desktop makes of each press, or none for a press that's left out. This takes one
// pass, since leaving out a retry can decide whether the next attempt's slip is cured.
pub fn replay(session: Session, tried: Settings) -> List<Effect?> {
  claim never panics  // The proofs that call this have to know that it returns.
  claim result.size == session.log.presses.size
  claim every attempt in session.attempts {
    leaves_out_retries(session, attempt, tried, result, attempt.end)
  }

  // The presses that remain follow the desktop's rules, as if the others had never been made.
  claim every i, press in session.log.presses {
    if result[i] is some(effect) {
      (effect == :other_button) == (press.button != :left)
        and (effect == :drag) == (press.button == :left and press.reach > tried.drag_distance)
    }
  }

  claim pairs_up(result, session.log.presses, tried)
  claim every i in 0..result.size {
    if result[i] == :double_start {
      any j in i + 1..result.size { result[j] is not none }
    }
  }

  presses = session.log.presses
  attempts = session.attempts

  // The prover can find some of these invariants itself. They stay to show why the pairs are right.
  spec var last = -1
  var effects = List<Effect?>.filled(presses.size, none), previous: Effect? = none
  for at, attempt in attempts {
    spec reached = attempts[..at].last()?.end else 0

    invariant every done in attempts[..at] { done.end <= attempts[at - 1].end }
    invariant pairs_up(effects, presses, tried)
    invariant has_reached(effects, presses, tried, previous, last, reached)

    var i = attempt.start, has_stopped = false
    while i < attempt.end {
      invariant pairs_up(effects, presses, tried)
      invariant has_reached(effects, presses, tried, previous, last, i)
      invariant every done in attempts[..at] {
        leaves_out_retries(session, done, tried, effects, done.end)
      }

      invariant leaves_out_retries(session, attempt, tried, effects, i)
      invariant if i < attempt.end {
        has_stopped == any cure in attempt.start..i {
          cure_rules.ends_cure(session, attempt, cure, tried, effects[cure])
        }
      }

      invariant if has_stopped and i < attempt.end { presses[i].button != :left }

      // After the attempt's last press there's no retry to leave out, so save looking for a cure.
      var next = i + 1
      has_stopped =
        has_stopped or (next < attempt.end and ends_cure(session, attempt, i, tried, previous))
      while has_stopped and next < attempt.end and presses[next].button == :left { next += 1 }

      previous = desktop.effect(previous, presses[i], presses[next..], tried)
      effects[i] = previous
      spec last = i
      i = next
    }
  }

  effects
}

// Says whether he'd stop after press i. `previous` is the effect of the last press that remains
// before it.
fn ends_cure(
  session: Session,
  attempt: Attempt,
  i: Size,
  tried: Settings,
  previous: Effect?,
) -> Bool {
  is_cured = if previous == :double_start {
    ends_failed_pair(session, attempt, i)
  } else {
    is_cured_slip(session, attempt, i, tried)
  }

  is_cured and not bounces(session, attempt, i)
}

// Says whether press i was a drag, and by itself would be the click that he meant.
fn is_cured_slip(session: Session, attempt: Attempt, i: Size, tried: Settings) -> Bool {
  press = session.log.presses[i]
  attempt.intention.gesture == :click
    and desktop.drags(press, session.log.settings)
    and not desktop.drags(press, tried)
    and press.goes_where_meant(attempt.intention)
    and not press.slid_off()
    and session.roles[i] != :put_back
}

// Given that press i would now finish a double-click, says whether that's the one that he meant,
// and the two presses made none under the log's own tried.
fn ends_failed_pair(session: Session, attempt: Attempt, i: Size) -> Bool {
  if attempt.intention.gesture != :double_click or i == attempt.start { return false }
  own = session.log.settings
  first = session.log.presses[i - 1]
  second = session.log.presses[i]
  (desktop.drags(first, own) or not desktop.completes_double_click(first, second, own))
    and first.goes_where_meant(attempt.intention)
    and session.roles[i - 1] != :put_back
    and session.roles[i] != :put_back
}

// He can't help a bounce, so it would have come even after a click that worked.
fn bounces(session: Session, attempt: Attempt, i: Size) -> Bool {
  presses = session.log.presses
  presses[i + 1..attempt.end].first_where(press => press.button == :left) is some(next)
    and is_bounce(presses[i], next)
}
