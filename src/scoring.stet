// Judges each attempt under given settings, by whether the desktop would do what was meant.
import ./attempts { Attempt }
import ./cure_rules
import ./cures
import ./desktop { Effect, Settings }
import ./presses { Intention, Press }
import ./put_backs
import ./session { Session }

// A press that moves no more than this is never the drag that he was asked for.
const max_wobble = 3

pub table Outcome | points: u8 | words: Str {
  first_time      | 3          | "works first time"
  on_retry        | 2          | "needs a retry"
  failed          | 0          | "doesn't work"
}

// Says whether `press`, which is at position i, does what the attempt was for if it has this
// effect.
pub spec fn works(attempt: Attempt, i: Int, press: Press, effect: Effect?) -> Bool {
  meant = attempt.intention
  if press.target?.id != meant.target { return false }
  if meant.onto is some(destination) and press.dropped_on != destination { return false }

  match effect {
    some(:click) => meant.gesture == :click and not press.slid_off()
    some(:double_start) => meant.gesture == :double_click and i + 1 < attempt.end
    some(:drag) => meant.gesture == :drag
    some(:other_button) => meant.gesture == :other_button
    some(:double_end) | none => false
  }
}

// Says whether he was asked for a drag with no destination, and the press goes too short a way to
// be that drag.
spec fn is_wobble(attempt: Attempt, presses: [Press], press: Press) -> Bool {
  attempt.source == :practice
    and attempt.intention is Intention { gesture: :drag, onto: none, .. }
    and (press.reach <= 3 or any j in attempt.start..attempt.end {
      presses.get(j) is some(other)
        and other.button == :left
        and other.target?.id == attempt.intention.target
        and other.reach > 2 * press.reach
    })
}

// Says whether press i works and is counted. A put-back is no click, nor either half of a
// double-click, and nothing counts once one is blocked.
spec fn counts(
  session: Session,
  attempt: Attempt,
  i: Int,
  tried: Settings,
  effects: [Effect?],
) -> Bool {
  presses = session.log.presses
  0 <= i < presses.size == effects.size
    and works(attempt, i, presses[i], effects[i])
    and not is_wobble(attempt, presses, presses[i])
    and not put_backs.would_pass_for_click(session, i, effects)
    and not put_backs.is_stuck(session, attempt, i, tried, effects)
}

// An attempt works if any of its presses counts, and works the first time if its first press does.
spec fn verdict(
  session: Session,
  attempt: Attempt,
  tried: Settings,
  effects: [Effect?],
) -> Outcome {
  if every i in attempt.start..attempt.end { not counts(session, attempt, i, tried, effects) } {
    :failed
  } else if counts(session, attempt, attempt.start, tried, effects) {
    :first_time
  } else {
    :on_retry
  }
}

// Returns how far a press has to move to be what the attempt meant. Only a drag that he was asked
// for, with no destination to judge it by, needs any distance.
fn least_reach(presses: [Press], attempt: Attempt) -> Int {
  claim every press in presses { (press.reach < result) == is_wobble(attempt, presses, press) }

  meant = attempt.intention
  if attempt.source == :guess or meant.gesture != :drag or meant.onto is not none { return 0 }

  var least = max_wobble + 1
  for i in attempt.start..attempt.end {
    press = presses[i]
    if press.button == :left and press.target_id() == meant.target {
      least = max(least, press.reach.ceil_div(2))
    }
  }

  least
}

// Says whether `press`, which is at position i, does what the attempt was for.
fn does_what_was_meant(attempt: Attempt, i: Int, press: Press, replayed: Effect?) -> Bool {
  effect = replayed else return false
  is_right_gesture = match attempt.intention.gesture {
    :click => effect == :click and not press.slid_off()
    :double_click => effect == :double_start and i + 1 < attempt.end
    :drag => effect == :drag
    :other_button => effect == :other_button
  }

  is_right_gesture and press.goes_where_meant(attempt.intention)
}

// What follows the press that works doesn't count, since he'd have had no reason to go on.
fn outcome(session: Session, attempt: Attempt, tried: Settings, effects: [Effect?]) -> Outcome {
  require attempt.end <= session.log.presses.size == effects.size
  claim result == verdict(session, attempt, tried, effects)

  presses = session.log.presses
  least = least_reach(presses, attempt)
  for i in attempt.start..attempt.end {
    invariant every j in attempt.start..i {
      not put_backs.would_be_blocked(session, j, tried, effects)
        and not counts(session, attempt, j, tried, effects)
    }

    if does_what_was_meant(attempt, i, presses[i], effects[i])
        and presses[i].reach >= least
        and not put_backs.passes_for_click(session, i, effects) {
      return if i == attempt.start { :first_time } else { :on_retry }
    }

    // The icon would be left where he flung it, and his later presses wouldn't have been the same.
    if put_backs.is_blocked(session, i, tried, effects) { return :failed }
  }

  :failed
}

pub fn outcomes(session: Session, tried: Settings) -> List<Outcome> {
  spec replayed = cures.replay(session, tried)

  claim never panics  // The proofs that call this have to know that it returns.
  claim result.size == session.attempts.size
  claim every k, attempt in session.attempts {
    result[k] == verdict(session, attempt, tried, replayed)
  }

  // "Now" is the verdict on the effects that "What happened" describes.
  claim if tried == session.log.settings {
    every k, attempt in session.attempts {
      result[k] == verdict(session, attempt, tried, session.effects.map(effect => some(effect)))
    }
  }

  // Once a slip has become a good click, no retry of it can cost him anything.
  claim every k, attempt in session.attempts {
    if cure_rules.begins_with_cure(session, attempt, tried) { result[k] == :first_time }
  }

  proof cure_rules.matches_desktop(session, session.log.settings)
  prove every attempt in session.attempts {
    if cure_rules.begins_with_cure(session, attempt, tried) { replayed[attempt.start] == :click }
  } by {
    cure_rules.first_cure_is_a_click(session, attempt, tried)
  }

  effects = cures.replay(session, tried)
  session.attempts.map(attempt => outcome(session, attempt, tried, effects))
}

pub fn score(outcomes: [Outcome]) -> Int {
  claim result
    == 3 * outcomes.count(each => each == :first_time)
      + 2 * outcomes.count(each => each == :on_retry)

  outcomes.sum(outcome => Int(outcome.points))
}

// What a change of settings does. Each list has positions of attempts, in order.
pub data Changes {
  helped: List<Int> = [],
  blocked: List<Int> = [],        // These worked, and no longer would.
  slowed: List<Int> = [],         // These worked first time, and would need a retry.
  still_failing: List<Int> = [],  // These work under neither.
}

pub fn Changes.harmed(self) -> Int { @blocked.size + @slowed.size }

// Returns the positions of the attempts that worked, and no longer do.
pub spec fn newly_failing(before: [Outcome], after: [Outcome]) -> [Int] {
  range_list(0, before.size).filter(i => before[i] != :failed and after.get(i) == :failed)
}

pub fn compare(before: [Outcome], after: [Outcome]) -> Changes {
  require before.size == after.size

  claim result.blocked == newly_failing(before, after)

  // No attempt is left not working, or made any worse, without being listed.
  claim every i in 0..before.size {
    if after[i] == :failed or after[i].points < before[i].points {
      result.blocked.has(i) or result.slowed.has(i) or result.still_failing.has(i)
    }
  }

  claim result.helped.size
    == range_list(0, before.size).count(i => after[i].points > before[i].points)
  claim result.harmed() == range_list(0, before.size).count(i => after[i].points < before[i].points)

  // Replaying the same settings helps and harms nothing.
  claim if before == after { result.helped.is_empty() and result.harmed() == 0 }

  var changes = Changes {}
  for i in 0..before.size {
    match (before[i], after[i]) {
      (:first_time, :first_time) | (:on_retry, :on_retry) => {}
      (:failed, :failed) => changes.still_failing.push(i)
      (_, :failed) => changes.blocked.push(i)
      (:first_time, :on_retry) => changes.slowed.push(i)
      (:failed, _) | (:on_retry, :first_time) => changes.helped.push(i)
    }
  }

  changes
}
