// Searches for the settings under which the recorded attempts go best.
import ./attempts { Attempt }
import ./desktop { Settings }
import ./scoring { Outcome, score }
import ./session { Session }

// The search covers these values, and the current ones. They take in what desktops usually offer.
const max_drag_distance = 100
const min_delay = 200
const max_delay = 2000
const delay_step = 50

pub data Advice {
  recommended: Settings,
  harmless: Settings,  // This is the best of the choices that harm no attempt.
}

// Whether the search may harm some attempts to help more.
type Caution = may_harm | harms_nothing

pub fn advise(session: Session) -> Advice {
  spec now = session.outcomes(session.log.settings)
  spec recommended = session.outcomes(result.recommended)
  spec harmless = session.outcomes(result.harmless)

  claim score(recommended) >= score(now)
  claim practice_score(session.attempts, recommended) >= practice_score(session.attempts, now)

  // A click or double-click that worked in practice still works.
  claim every i, attempt in session.attempts {
    if attempt.source == :practice and attempt.intention.gesture is :click | :double_click {
      now[i] == :failed or recommended[i] != :failed
    }
  }

  claim every i in 0..session.attempts.size { harmless[i].points >= now[i].points }

  choices = candidates(session.log.settings)
  Advice {
    recommended: best(session, choices, :may_harm),
    harmless: best(session, choices, :harms_nothing),
  }
}

// Returns the settings to try, with the smallest changes first. A pixel counts as one step of
// delay.
fn candidates(current: Settings) -> List<Settings> {
  var distances: List<Size> = [current.drag_distance]
  var delays: List<Size> = [current.double_click_delay]
  for distance in 1..=max_drag_distance { distances.push_unique(distance) }
  for delay in min_delay..=max_delay by delay_step { delays.push_unique(delay) }

  var all = List<Settings>()
  for drag_distance in distances {
    for double_click_delay in delays {
      all.push(Settings { ..current, drag_distance, double_click_delay })
    }
  }

  all.sort_by(settings => {
    (settings.drag_distance - current.drag_distance).abs() * delay_step
      + (settings.double_click_delay - current.double_click_delay).abs()
  })

  all
}

// Returns the allowed choice that scores best, or the current settings if none beats them. Of
// those that tie, it returns the one that harms fewest attempts, and then the earliest.
fn best(session: Session, choices: [Settings], caution: Caution) -> Settings {
  spec now = session.outcomes(session.log.settings)
  spec then = session.outcomes(result)

  // It only asks for a change if that's better.
  claim result == session.log.settings or (choices.has(result) and score(then) > score(now))

  // It keeps the rules, and no choice that keeps them scores more.
  claim is_allowed(session.attempts, now, then, caution)
  claim every settings in choices {
    if is_allowed(session.attempts, now, session.outcomes(settings), caution) {
      score(session.outcomes(settings)) <= score(then)
    }
  }

  before = session.outcomes(session.log.settings)
  var chosen = session.log.settings, chosen_score = score(before), chosen_harm = 0
  for at, settings in choices {
    invariant chosen_score == score(session.outcomes(chosen))
    invariant (chosen == session.log.settings and chosen_harm == 0)
      or (choices.has(chosen) and chosen_score > score(before))
    invariant every tried in choices[..at] {
      if is_allowed(session.attempts, before, session.outcomes(tried), caution) {
        score(session.outcomes(tried)) <= chosen_score
      }
    }

    after = session.outcomes(settings)
    points = score(after)
    if points < chosen_score or not is_allowed(session.attempts, before, after, caution) {
      continue
    }

    harm = scoring.compare(before, after).harmed()
    if points > chosen_score or harm < chosen_harm {
      chosen = settings
      chosen_score = points
      chosen_harm = harm
    }
  }

  chosen
}

// However many guesses a setting would help, it may not cost him what practice shows for certain.
fn is_allowed(attempts: [Attempt], before: [Outcome], after: [Outcome], caution: Caution) -> Bool {
  require before.size == attempts.size, after.size == attempts.size

  for i, attempt in attempts {
    if blocks_practiced_click(attempt, before[i], after[i]) { return false }
    if caution == :harms_nothing and after[i].points < before[i].points { return false }
  }

  practice_score(attempts, after) >= practice_score(attempts, before)
}

fn practice_score(attempts: [Attempt], outcomes: [Outcome]) -> Int {
  require outcomes.size == attempts.size
  claim result == range_list(0, attempts.size).sum(i => {
    if attempts[i].source == :practice { Int(outcomes[i].points) } else { 0 }
  })

  var total = 0
  for i, attempt in attempts {
    if attempt.source == :practice { total += outcomes[i].points }
  }

  total
}

fn blocks_practiced_click(attempt: Attempt, before: Outcome, after: Outcome) -> Bool {
  attempt.source == :practice
    and attempt.intention.gesture != :drag
    and before != :failed
    and after == :failed
}
