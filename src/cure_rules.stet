// Says what a replay with cures has to come to, and proves what follows from that. Only claims use
// this. A function here with the same name as one in cures.stet is its twin. They're written
// separately, so that one mistake can't change both.
import ./attempts { Attempt }
import ./cures
import ./desktop { Effect, Settings, would_join }
import ./presses { Press }
import ./put_backs
import ./scoring { outcomes }
import ./session { Session }

// Says whether press i is a slip that the tried settings turn into the click that the attempt
// meant, unless it finishes a double-click.
spec fn is_cured_slip(session: Session, attempt: Attempt, i: Int, tried: Settings) -> Bool {
  slip = session.log.presses.get(i) else return false
  attempt.intention.gesture == :click
    and session.roles.get(i) != :put_back
    and slip.button == :left
    and session.log.settings.drag_distance < slip.reach <= tried.drag_distance
    and slip.goes_where_meant(attempt.intention)
    and not slip.slid_off()
}

// Says whether presses i - 1 and i were a failed try at the double-click that the attempt meant.
spec fn ends_failed_pair(session: Session, attempt: Attempt, i: Int) -> Bool {
  own = session.log.settings
  first = session.log.presses.get(i - 1) else return false
  second = session.log.presses.get(i) else return false
  attempt.intention.gesture == :double_click
    and attempt.start < i < attempt.end
    and session.roles.get(i - 1) != :put_back
    and session.roles.get(i) != :put_back
    and first.goes_where_meant(attempt.intention)
    and (max(first.reach, second.reach) > own.drag_distance
      or second.down_at > first.down_at + own.double_click_delay
      or first.from.distance_to(second.from) > own.double_click_distance)
}

// Says whether the attempt's next left press after press i is a bounce.
spec fn bounces(session: Session, attempt: Attempt, i: Int) -> Bool {
  presses = session.log.presses
  0 <= i < attempt.end <= presses.size
    and presses[i + 1..attempt.end].first_where(press => press.button == :left) is some(next)
    and next.down_at - presses[i].up_at < 50
}

// Says whether press i, with this effect, finishes the click or double-click that had failed, so
// that he'd stop.
pub spec fn ends_cure(
  session: Session,
  attempt: Attempt,
  i: Int,
  tried: Settings,
  effect: Effect?,
) -> Bool {
  is_cured = if effect == :double_end {
    ends_failed_pair(session, attempt, i)
  } else {
    is_cured_slip(session, attempt, i, tried)
  }

  is_cured and not bounces(session, attempt, i)
}

// Says whether, of the attempt's presses before `end`, those left out are just the left presses
// after a cure.
pub spec fn leaves_out_retries(
  session: Session,
  attempt: Attempt,
  tried: Settings,
  effects: [Effect?],
  end: Int,
) -> Bool {
  end <= session.log.presses.size and end <= effects.size and every i in attempt.start..end {
    (effects[i] is none)
      == (session.log.presses[i].button == :left and any cure in attempt.start..i {
        ends_cure(session, attempt, cure, tried, effects[cure])
      })
  }
}

// Says whether an attempt begins with a cured slip that doesn't bounce, and that no press of
// another attempt could make a double-click with.
pub spec fn begins_with_cure(session: Session, attempt: Attempt, tried: Settings) -> Bool {
  slip = session.log.presses.get(attempt.start) else return false
  is_cured_slip(session, attempt, attempt.start, tried)
    and not bounces(session, attempt, attempt.start)
    and every i, other in session.log.presses {
      (i >= attempt.start or not would_join(other, slip, tried))
        and (i < attempt.end or not would_join(slip, other, tried))
    }
}

// Says whether presses i and j both remain, and every press between them is left out.
spec fn are_in_a_row(effects: [Effect?], i: Int, j: Int) -> Bool {
  0 <= i < j < effects.size
    and effects[i] is not none
    and effects[j] is not none
    and every between in i + 1..j { effects[between] is none }
}

// Says whether the double-clicks are just the pairs of remaining presses that would join.
pub spec fn pairs_up(effects: [Effect?], presses: [Press], settings: Settings) -> Bool {
  effects.size == presses.size and every j in 0..effects.size {
    (j > 0 or effects[j] != :double_end) and every i in 0..j {
      if are_in_a_row(effects, i, j) {
        is_pair = would_join(presses[i], presses[j], settings) and effects[i] != :double_end
        (effects[i] == :double_start) == is_pair and (effects[j] == :double_end) == is_pair
      }
    }
  }
}

// Says whether `previous` is the effect of press `last`, the latest to be replayed, and was judged
// against press `next`.
pub spec fn has_reached(
  effects: [Effect?],
  presses: [Press],
  settings: Settings,
  previous: Effect?,
  last: Int,
  next: Int,
) -> Bool {
  -1 <= last < next <= presses.size
    and effects.size == presses.size
    and (every i in last + 1..effects.size { effects[i] is none })
    and if last < 0 {
      next == 0 and previous is none
    } else {
      joins_next = next < presses.size and would_join(presses[last], presses[next], settings)
      previous is not none
        and previous == effects[last]
        and (previous == :double_start) == (joins_next and previous != :double_end)
    }
}

// Unless a setting is raised above the log's own, nothing is left out, and this replay is just the
// desktop's.
pub proof fn matches_desktop(session: Session, tried: Settings) {
  require tried.is_within(session.log.settings)

  spec effects = cures.replay(session, tried)

  claim every effect in effects { effect is not none }
  claim every i in 0..session.log.presses.size {
    effects[i] == desktop.replay(session.log.presses, tried)[i]
  }

  prove every attempt in session.attempts {
    every i in attempt.start..attempt.end { not ends_cure(session, attempt, i, tried, effects[i]) }
  } by {
    cure_needs_raised_setting(session, attempt, i, tried)
  }

  prove every i in 0..effects.size { effects[i] is not none } by {
    prove any attempt in session.attempts { attempt.owns(i) }
  }
}

// No press is cured unless a setting is raised above the log's own.
proof fn cure_needs_raised_setting(session: Session, attempt: Attempt, i: Int, tried: Settings) {
  require session.attempts.has(attempt), attempt.owns(i), tried.is_within(session.log.settings)

  spec effects = cures.replay(session, tried)

  claim not ends_cure(session, attempt, i, tried, effects[i])
}

// A cured slip that begins its attempt, and has nothing to join, is a click.
pub proof fn first_cure_is_a_click(session: Session, attempt: Attempt, tried: Settings) {
  require session.attempts.has(attempt)

  spec effects = cures.replay(session, tried)
  spec i = attempt.start

  claim if begins_with_cure(session, attempt, tried) { effects[i] == :click }

  if not begins_with_cure(session, attempt, tried) { return }
  prove effects[0] is not none and effects[i] is not none
  if effects[..i].find_last_where(effect => effect is not none) is some(before) {
    prove are_in_a_row(effects, before, i)
  }

  prove effects[i] != :double_end
  prove ends_cure(session, attempt, i, tried, effects[i])
  prove every j in i + 1..attempt.end {
    if session.log.presses[j].button == :left { effects[j] is none }
  }

  if effects[i + 1..].find_where(effect => effect is not none) is some(gap) {
    prove are_in_a_row(effects, i, i + 1 + gap)
  }
}

// A click that's cured at any of its presses works, whatever he pressed after that, unless the
// cured press could join one from a later attempt, or he'd have failed to put an icon back before
// it.
pub proof fn cured_click_works(session: Session, k: Size, i: Size, tried: Settings) {
  require k < session.attempts.size

  spec attempt = session.attempts[k]
  spec presses = session.log.presses

  require attempt.owns(i), is_cured_slip(session, attempt, i, tried)
  require not bounces(session, attempt, i)
  require every later in presses[attempt.end..] { not would_join(presses[i], later, tried) }

  spec effects = cures.replay(session, tried)
  spec is_cured = effects[i] is some(effect) and effect != :double_end
  spec is_stuck = put_backs.is_stuck(session, attempt, i, tried, effects)

  claim if is_cured and not is_stuck { outcomes(session, tried)[k] != :failed }

  // Its retries are left out, so no press remains for it to join.
  prove every j in i + 1..attempt.end {
    if is_cured and presses[j].button == :left { effects[j] is none }
  }

  prove every j in i + 1..presses.size {
    if effects[i] == :double_start { effects[j] is none }
  }

  prove if is_cured { effects[i] == :click }
}

// A cured double-click works, whatever he pressed after it, unless he'd have failed to put an icon
// back before it.
pub proof fn cured_double_click_works(session: Session, k: Size, i: Size, tried: Settings) {
  require k < session.attempts.size

  spec attempt = session.attempts[k]
  spec effects = cures.replay(session, tried)

  require ends_failed_pair(session, attempt, i)
  require not bounces(session, attempt, i)

  spec is_stuck = put_backs.is_stuck(session, attempt, i, tried, effects)

  claim if effects[i] == :double_end and not is_stuck { outcomes(session, tried)[k] != :failed }
}
