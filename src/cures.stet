// Replays a log without the retries that other settings would have spared him.
import ./attempts { Attempt }
import ./desktop { Effect, Settings, would_join }
import ./guess { Role }
import ./presses { Press, is_bounce }
import ./session { Session }

// Says whether an attempt at a click begins with a slip that these settings turn into a click on
// its target, with no bounce, and with no press of another attempt to make a double-click of it.
pub spec fn begins_with_cure(session: Session, attempt: Attempt, settings: Settings) -> Bool {
  slip = session.log.presses.get(attempt.start) else return false
  attempt.intention.gesture == :click
    and session.roles.get(attempt.start) != :put_back
    and slip.button == :left
    and session.log.settings.drag_distance < slip.reach <= settings.drag_distance
    and slip.goes_where_meant(attempt.intention)
    and not slip.slid_off()
    and every i, other in session.log.presses {
      if i < attempt.start {
        not desktop.completes_double_click(other, slip, settings)
      } else if i >= attempt.end {
        not desktop.completes_double_click(slip, other, settings)
      } else {
        i == attempt.start or other.button != :left or other.down_at - slip.up_at >= 50
      }
    }
}

// Says whether press i is a slip that these settings turn into the click that the attempt meant,
// and the attempt's next left press isn't a bounce.
pub spec fn needs_no_retry(session: Session, attempt: Attempt, i: Int, settings: Settings) -> Bool {
  slip = session.log.presses.get(i) else return false
  attempt.intention.gesture == :click
    and i < attempt.end <= session.log.presses.size
    and session.roles.get(i) != :put_back
    and slip.button == :left
    and session.log.settings.drag_distance < slip.reach <= settings.drag_distance
    and slip.goes_where_meant(attempt.intention)
    and not slip.slid_off()
    and if session.log.presses[i + 1..attempt.end].first_where(each => each.button == :left)
        is some(next) {
          next.down_at - slip.up_at >= 50
        }
}

// Says whether presses i - 1 and i were a failed try at the double-click that the attempt meant,
// and the attempt's next left press isn't a bounce.
pub spec fn ends_failed_pair(session: Session, attempt: Attempt, i: Int) -> Bool {
  first = session.log.presses.get(i - 1) else return false
  second = session.log.presses.get(i) else return false
  attempt.intention.gesture == :double_click
    and attempt.start < i < attempt.end <= session.log.presses.size
    and session.roles.get(i - 1) != :put_back
    and session.roles.get(i) != :put_back
    and first.goes_where_meant(attempt.intention)
    and (max(first.reach, second.reach) > session.log.settings.drag_distance
      or second.down_at > first.down_at + session.log.settings.double_click_delay
      or first.from.distance_to(second.from) > session.log.settings.double_click_distance)
    and if session.log.presses[i + 1..attempt.end].first_where(each => each.button == :left)
        is some(next) {
          next.down_at - second.up_at >= 50
        }
}

// Says whether press i now finishes the click or double-click that had failed, so that he'd stop.
pub spec fn ends_cure(
  effects: [Effect?],
  session: Session,
  attempt: Attempt,
  i: Int,
  settings: Settings,
) -> Bool {
  0 <= i < effects.size
    and if effects[i] == :double_end {
      ends_failed_pair(session, attempt, i)
    } else {
      needs_no_retry(session, attempt, i, settings)
    }
}

// Says whether, of the attempt's presses before `end`, those left out are just the left presses
// after a cure.
pub spec fn leaves_out_retries(
  effects: [Effect?],
  session: Session,
  attempt: Attempt,
  settings: Settings,
  end: Int,
) -> Bool {
  end <= session.log.presses.size and end <= effects.size and every i in attempt.start..end {
    (effects[i] is none)
      == (session.log.presses[i].button == :left
        and any cure in attempt.start..i { ends_cure(effects, session, attempt, cure, settings) })
  }
}

// Says whether presses i and j both remain, and every press between them is left out.
pub spec fn are_in_a_row(effects: [Effect?], i: Int, j: Int) -> Bool {
  0 <= i < j < effects.size
    and effects[i] is not none
    and effects[j] is not none
    and every between in i + 1..j { effects[between] is none }
}

// Says whether the double-clicks are just the pairs of remaining presses that would join.
pub spec fn pairs_up(effects: [Effect?], presses: [Press], settings: Settings) -> Bool {
  effects.size == presses.size and every j in 0..effects.size {
    (j > 0 or effects[j] != :double_end) and every i in 0..j {
      if are_in_a_row(effects, i, j) {
        is_pair = would_join(presses[i], presses[j], settings) and effects[i] != :double_end
        (effects[i] == :double_start) == is_pair and (effects[j] == :double_end) == is_pair
      }
    }
  }
}

// Says whether `previous` is the effect of press `last`, the latest to be replayed, and was judged
// against press `next`.
spec fn has_reached(
  effects: [Effect?],
  presses: [Press],
  settings: Settings,
  previous: Effect?,
  last: Int,
  next: Int,
) -> Bool {
  -1 <= last < next <= presses.size
    and effects.size == presses.size
    and (every i in last + 1..effects.size { effects[i] is none })
    and if last < 0 {
      next == 0 and previous is none
    } else {
      joins_next = next < presses.size and would_join(presses[last], presses[next], settings)
      previous is not none
        and previous == effects[last]
        and (previous == :double_start) == (joins_next and previous != :double_end)
    }
}

// Returns what the desktop makes of each press, or none for a press that's left out. This takes one
// pass, since leaving out a retry can decide whether the next attempt's slip is cured.
pub fn replay(session: Session, settings: Settings) -> List<Effect?> {
  spec may_cure = not settings.is_within(session.log.settings)

  claim result.size == session.log.presses.size
  claim every attempt in session.attempts {
    if begins_with_cure(session, attempt, settings) { result[attempt.start] == :click }
  }

  claim every attempt in session.attempts {
    leaves_out_retries(result, session, attempt, settings, attempt.end)
  }

  // Nothing else that he did is lost, and nothing at all unless a setting is raised.
  claim may_cure or every effect in result { effect is not none }
  claim every attempt in session.attempts {
    every i in attempt.start..attempt.end {
      if result[i] is none {
        i > attempt.start
          and session.log.presses[i].button == :left
          and match attempt.intention.gesture {
            :click => settings.drag_distance > session.log.settings.drag_distance
            :double_click => i > attempt.start + 1
            else => false
          }
      }
    }
  }

  // The presses that remain follow the desktop's rules, as if the others had never been made.
  claim every i, press in session.log.presses {
    if result[i] is some(effect) {
      (effect == :other_button) == (press.button != :left)
        and (effect == :drag) == (press.button == :left and press.reach > settings.drag_distance)
    }
  }

  claim pairs_up(result, session.log.presses, settings)
  claim every i in 0..result.size {
    if result[i] == :double_start {
      any j in i + 1..result.size { result[j] is not none }
    }
  }

  // The prover can find some of these invariants itself. They stay to show why the pairs are right.
  spec var last = -1
  var effects = List<Effect?>.filled(session.log.presses.size, none), previous: Effect? = none
  for at, attempt in session.attempts {
    spec reached = session.attempts[..at].last()?.end else 0

    invariant every done in session.attempts[..at] { done.end <= session.attempts[at - 1].end }
    invariant if at < session.attempts.size
        and begins_with_cure(session, session.attempts[at], settings) {
      previous != :double_start
    }

    invariant pairs_up(effects, session.log.presses, settings)
    invariant has_reached(effects, session.log.presses, settings, previous, last, reached)

    var i = attempt.start, has_stopped = false
    while i < attempt.end {
      invariant if begins_with_cure(session, attempt, settings) {
        if i == attempt.start {
          previous != :double_start
        } else {
          effects[attempt.start] == :click
        }
      }

      invariant pairs_up(effects, session.log.presses, settings)
      invariant has_reached(effects, session.log.presses, settings, previous, last, i)
      invariant may_cure or every j in 0..i { effects[j] is not none }
      invariant every done in session.attempts[..at] {
        leaves_out_retries(effects, session, done, settings, done.end)
      }

      invariant leaves_out_retries(effects, session, attempt, settings, i)
      invariant has_stopped
        == any cure in attempt.start..i { ends_cure(effects, session, attempt, cure, settings) }

      invariant if has_stopped and i < attempt.end { session.log.presses[i].button != :left }

      press = session.log.presses[i]
      if is_cured_slip(press, session.roles[i], previous, attempt, session.log.settings, settings)
          or ends_cured_pair(session, previous, attempt, i) {
        has_stopped = not bounces(press, session.log.presses[i + 1..attempt.end])
      }

      var next = i + 1
      while has_stopped and next < attempt.end and session.log.presses[next].button == :left {
        next += 1
      }

      previous = desktop.effect(previous, press, session.log.presses[next..], settings)
      effects[i] = previous
      spec last = i
      i = next
    }
  }

  effects
}

// Says whether a press that was a drag would be the click that he meant, if he stopped there.
fn is_cured_slip(
  press: Press,
  role: Role,
  previous: Effect?,
  attempt: Attempt,
  recorded: Settings,
  tried: Settings,
) -> Bool {
  attempt.intention.gesture == :click
    and press.reach > recorded.drag_distance
    and desktop.effect(previous, press, [], tried) == :click
    and press.goes_where_meant(attempt.intention)
    and not press.slid_off()
    and role != :put_back
}

// Says whether press i would finish the double-click that he meant, where the two presses made none
// under the log's own settings.
fn ends_cured_pair(session: Session, previous: Effect?, attempt: Attempt, i: Size) -> Bool {
  if previous != :double_start or i == attempt.start { return false }
  first = session.log.presses[i - 1]
  attempt.intention.gesture == :double_click
    and (desktop.drags(first, session.log.settings)
      or not desktop.completes_double_click(first, session.log.presses[i], session.log.settings))
    and first.goes_where_meant(attempt.intention)
    and session.roles[i - 1] != :put_back
    and session.roles[i] != :put_back
}

// He can't help a bounce, so it would have come even after a click that worked.
fn bounces(press: Press, later: [Press]) -> Bool {
  later.first_where(each => each.button == :left) is some(next) and is_bounce(press, next)
}

// Unless a setting is raised above the log's own, this replay is just the desktop's.
pub proof fn matches_desktop(session: Session, settings: Settings) {
  require settings.is_within(session.log.settings)

  claim every i in 0..session.log.presses.size {
    replay(session, settings)[i] == desktop.replay(session.log.presses, settings)[i]
  }
}
