// What other settings do to a *put-back*, which is a drag that returns an icon to where a *fling*,
// an accidental drag, took it from. roles.stet guesses which presses those are.
//
// - A put-back is *blocked* if he'd still fling the icon, but the put-back would be no drag. Its
//   attempt is then listed, and no later press of that attempt works.
// - Blocked or not, a put-back that would be no drag isn't the click or double-click that he meant.
// - A put-back is never cured, which cures.stet sees to.
//
// Here `effects` is the replay under the `tried` settings.
import ./attempts { Attempt }
import ./cures
import ./desktop { Effect, Settings, is_drag }
import ./scoring { outcomes }
import ./session { Session }

// Says whether press i is a put-back that would be no drag, though the last drag that he made
// before it would still be one.
pub spec fn would_be_blocked(
  session: Session,
  i: Int,
  tried: Settings,
  effects: [Effect?],
) -> Bool {
  presses = session.log.presses
  own = session.log.settings
  session.roles.get(i) == :put_back
    and i < presses.size == effects.size
    and presses[i].reach <= tried.drag_distance
    and any fling in 0..i {
      is_drag(presses[fling], own)
        and effects[fling] == :drag
        and every between in fling + 1..i { not is_drag(presses[between], own) }
    }
}

// This judges the put-back by its press and not by its effect, since it may have none. Two bounces
// of a fling can make a cured double-click, which leaves out a put-back that he'd still need.
pub fn is_blocked(session: Session, i: Size, tried: Settings, effects: [Effect?]) -> Bool {
  claim if i < session.log.presses.size == effects.size {
    result == would_be_blocked(session, i, tried, effects)
  }

  presses = session.log.presses
  own = session.log.settings
  session.roles[i] == :put_back
    and not desktop.drags(presses[i], tried)
    and presses[..i].find_last_where(press => desktop.drags(press, own)) is some(fling)
    and effects[fling] == :drag
}

// Says whether press i is a put-back that would be no drag, or would make a double-click with one.
pub spec fn would_pass_for_click(session: Session, i: Int, effects: [Effect?]) -> Bool {
  0 <= i < effects.size
    and ((effects[i] != :drag and session.roles.get(i) == :put_back)
      or (effects[i] == :double_start and session.roles.get(i + 1) == :put_back))
}

pub fn passes_for_click(session: Session, i: Size, effects: [Effect?]) -> Bool {
  claim if i < effects.size { result == would_pass_for_click(session, i, effects) }

  if session.roles[i] == :put_back { return effects[i] != :drag }
  effects[i] == :double_start and session.roles.get(i + 1) == :put_back
}

// Returns the positions of the attempts that have a blocked put-back. Their outcomes needn't show
// this, since one may have failed already, or have worked before he flung the icon.
pub fn blocked_attempts(session: Session, tried: Settings) -> List<Int> {
  claim every k in result { 0 <= k < session.attempts.size }
  claim if tried == session.log.settings { result.is_empty() }
  claim every k, attempt in session.attempts {
    result.has(k) == any i in attempt.start..attempt.end {
      would_be_blocked(session, i, tried, cures.replay(session, tried))
    }
  }

  effects = cures.replay(session, tried)
  var blocked = List<Int>()
  for k, attempt in session.attempts {
    for i in attempt.start..attempt.end {
      if is_blocked(session, i, tried, effects) {
        blocked.push(k)
        break
      }
    }
  }

  blocked
}

// Says whether the attempt has a blocked put-back before press i.
pub spec fn is_stuck(
  session: Session,
  attempt: Attempt,
  i: Int,
  tried: Settings,
  effects: [Effect?],
) -> Bool {
  any earlier in attempt.start..i { would_be_blocked(session, earlier, tried, effects) }
}

// Settings help an attempt only through a press that puts nothing back, doesn't make a double-click
// with one that does, and doesn't come after one that's blocked.
pub proof fn put_backs_never_help(session: Session, k: Size, tried: Settings) {
  require k < session.attempts.size

  spec attempt = session.attempts[k]
  spec effects = cures.replay(session, tried)
  claim if outcomes(session, tried)[k].points > outcomes(session, session.log.settings)[k].points {
    any i in attempt.start..attempt.end {
      scoring.works(attempt, i, session.log.presses[i], effects[i])
        and session.roles[i] != :put_back
        and (effects[i] != :double_start or session.roles[i + 1] != :put_back)
        and not is_stuck(session, attempt, i, tried, effects)
    }
  }
}
