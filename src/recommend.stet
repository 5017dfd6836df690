// Searches for the settings under which the recorded attempts go best.
import ./attempts { Attempt }
import ./desktop { Settings }
import ./log_lines { SettingName }
import ./offers { Offer }
import ./scoring { Outcome, outcomes, score }
import ./session { Session }

// The search covers these values unless others are offered. They take in what desktops usually
// offer. The current values are always tried too.
const max_drag_distance = 100
const min_delay = 200
const max_delay = 2000
const double_click_distances: List<Size> = [8, 12, 16, 24, 32]

pub data Advice {
  recommended: Settings,
  harmless: Settings,  // This is the best of the choices that harm no attempt.
}

// Whether the search may harm some attempts to help more.
type Caution = may_harm | harms_nothing

// Says whether the search should try these settings. The numbers are README.md's.
spec fn is_in_range(settings: Settings, own: Settings, offer: Offer) -> Bool {
  drag = settings.drag_distance
  delay = settings.double_click_delay
  apart = settings.double_click_distance
  is_usual_delay = 200 <= delay <= 2000 and delay % 50 == 0
  is_usual_apart = apart > own.double_click_distance and apart is 8 | 12 | 16 | 24 | 32
  is_tried(drag, own.drag_distance, offer.drag_distances, 1 <= drag <= 100)
    and is_tried(delay, own.double_click_delay, offer.delays, is_usual_delay)
    and is_tried(apart, own.double_click_distance, offer.double_click_distances, is_usual_apart)
}

spec fn is_tried(value: Size, own: Size, offered: List<Size>?, is_default: Bool) -> Bool {
  value == own or if offered is some(values) { values.has(value) } else { is_default }
}

spec fn size_of_change(settings: Settings, own: Settings) -> Int {
  50 * (settings.drag_distance - own.drag_distance).abs()
    + (settings.double_click_delay - own.double_click_delay).abs()
    + 50 * (settings.double_click_distance - own.double_click_distance).abs()
}

// Says whether one choice is a smaller change than another, or else has the smaller values.
spec fn wins_tie(one: Settings, other: Settings, own: Settings) -> Bool {
  if size_of_change(one, own) != size_of_change(other, own) {
    size_of_change(one, own) < size_of_change(other, own)
  } else if one.drag_distance != other.drag_distance {
    one.drag_distance < other.drag_distance
  } else if one.double_click_delay != other.double_click_delay {
    one.double_click_delay < other.double_click_delay
  } else {
    one.double_click_distance < other.double_click_distance
  }
}

spec fn harmed(before: [Outcome], after: [Outcome]) -> Int {
  require before.size == after.size

  range_list(0, before.size).count(i => after[i].points < before[i].points)
}

// Says whether one choice scores more than another, or else harms fewer attempts, or else wins
// the tie.
spec fn beats(one: [Outcome], other: [Outcome], now: [Outcome], wins_the_tie: Bool) -> Bool {
  require one.size == now.size, other.size == now.size

  if score(one) != score(other) { return score(one) > score(other) }
  if harmed(now, one) != harmed(now, other) { return harmed(now, one) < harmed(now, other) }
  wins_the_tie
}

pub fn advise(session: Session, offer: Offer = Offer {}) -> Advice {
  spec now = outcomes(session, session.log.settings)
  spec recommended = outcomes(session, result.recommended)
  spec harmless = outcomes(session, result.harmless)

  claim score(recommended) >= score(now)
  claim practice_score(session.attempts, recommended) >= practice_score(session.attempts, now)

  // A click or double-click that worked in practice still works.
  claim every i, attempt in session.attempts {
    if attempt.source == :practice and attempt.intention.gesture is :click | :double_click {
      now[i] == :failed or recommended[i] != :failed
    }
  }

  claim every i in 0..session.attempts.size { harmless[i].points >= now[i].points }

  // Each suggestion is in the range, and nothing there that it could have been is better.
  spec own = session.log.settings
  claim is_in_range(result.recommended, own, offer) and is_in_range(result.harmless, own, offer)
  claim every other: Settings {
    if is_in_range(other, own, offer)
        and is_allowed(session.attempts, now, outcomes(session, other), :may_harm) {
      not beats(
        outcomes(session, other),
        recommended,
        now,
        wins_tie(other, result.recommended, own),
      )
    }
  }

  claim every other: Settings {
    if is_in_range(other, own, offer)
        and is_allowed(session.attempts, now, outcomes(session, other), :harms_nothing) {
      not beats(outcomes(session, other), harmless, now, wins_tie(other, result.harmless, own))
    }
  }

  choices = candidates(session.log.settings, offer)
  Advice {
    recommended: best(session, choices, :may_harm),
    harmless: best(session, choices, :harms_nothing),
  }
}

// Returns the settings to try, with the smallest changes first, and then the smallest values. A
// pixel counts as one step of delay.
fn candidates(own: Settings, offer: Offer) -> List<Settings> {
  claim every settings in result { is_in_range(settings, own, offer) }
  claim every settings: Settings {
    if is_in_range(settings, own, offer) { result.has(settings) }
  }

  claim every j in 0..result.size {
    every i in 0..j { not wins_tie(result[j], result[i], own) }
  }

  var drags = offer.drag_distances else default_drag_distances()
  var delays = offer.delays else default_delays()
  var distances = offer.double_click_distances
    else double_click_distances.filter(distance => distance > own.double_click_distance)
  drags.push_unique(own.drag_distance)
  delays.push_unique(own.double_click_delay)
  distances.push_unique(own.double_click_distance)

  delay_step = SettingName.double_click_delay.step
  var all = combinations(drags, delays, distances)
  all.sort_by(settings => {
    pixels = (settings.drag_distance - own.drag_distance).abs()
      + (settings.double_click_distance - own.double_click_distance).abs()
    change = pixels * delay_step + (settings.double_click_delay - own.double_click_delay).abs()
    (change, settings.drag_distance, settings.double_click_delay, settings.double_click_distance)
  })

  all
}

fn combinations(drags: [Size], delays: [Size], distances: [Size]) -> List<Settings> {
  claim every settings: Settings {
    result.has(settings)
      == (drags.has(settings.drag_distance)
        and delays.has(settings.double_click_delay)
        and distances.has(settings.double_click_distance))
  }

  var all = List<Settings>()
  for drag_distance in drags {
    for double_click_delay in delays {
      for double_click_distance in distances {
        all.push(Settings { drag_distance, double_click_delay, double_click_distance })
      }
    }
  }

  all
}

fn default_drag_distances() -> List<Size> {
  claim every px: Size { result.has(px) == (1 <= px <= max_drag_distance) }

  var distances = List<Size>()
  for distance in 1..=max_drag_distance { distances.push(distance) }

  distances
}

fn default_delays() -> List<Size> {
  claim every ms: Size {
    result.has(ms)
      == (min_delay <= ms <= max_delay and ms % SettingName.double_click_delay.step == 0)
  }

  var delays = List<Size>()
  for delay in min_delay..=max_delay by SettingName.double_click_delay.step { delays.push(delay) }

  delays
}

// Returns the allowed choice that scores best, or the current settings if none beats them. Of
// those that tie, it returns the one that harms fewest attempts, and then the earliest.
fn best(session: Session, choices: [Settings], caution: Caution) -> Settings {
  spec now = outcomes(session, session.log.settings)
  spec then = outcomes(session, result)

  // It only asks for a change if that's better.
  claim result == session.log.settings or (choices.has(result) and score(then) > score(now))

  // It keeps the rules.
  claim is_allowed(session.attempts, now, then, caution)

  // No choice that keeps them beats it, or wins a tie with it if the smallest changes come first.
  spec own = session.log.settings
  spec are_sorted = every j in 0..choices.size {
    every i in 0..j { not wins_tie(choices[j], choices[i], own) }
  }

  claim every other in choices {
    if is_allowed(session.attempts, now, outcomes(session, other), caution) {
      not beats(outcomes(session, other), then, now, are_sorted and wins_tie(other, result, own))
    }
  }

  before = outcomes(session, session.log.settings)
  var chosen = session.log.settings, chosen_score = score(before), chosen_harm = 0
  for at, settings in choices {
    invariant chosen_score == score(outcomes(session, chosen))
    invariant (chosen == session.log.settings and chosen_harm == 0)
      or (choices.has(chosen) and chosen_score > score(before))
    invariant chosen_harm == harmed(before, outcomes(session, chosen))
    invariant chosen == own or choices[..at].has(chosen)
    invariant every other in choices[..at] {
      if is_allowed(session.attempts, before, outcomes(session, other), caution) {
        not beats(
          outcomes(session, other),
          outcomes(session, chosen),
          before,
          are_sorted and wins_tie(other, chosen, own),
        )
      }
    }

    after = outcomes(session, settings)
    points = score(after)
    if points < chosen_score or not is_allowed(session.attempts, before, after, caution) {
      continue
    }

    harm = scoring.compare(before, after).harmed()
    if points > chosen_score or harm < chosen_harm {
      chosen = settings
      chosen_score = points
      chosen_harm = harm
    }
  }

  chosen
}

// However many guesses a setting would help, it may not cost him what practice shows for certain.
fn is_allowed(attempts: [Attempt], before: [Outcome], after: [Outcome], caution: Caution) -> Bool {
  require before.size == attempts.size, after.size == attempts.size
  spec keeps_clicks = every i, attempt in attempts {
    if attempt.source == :practice and attempt.intention.gesture != :drag {
      before[i] == :failed or after[i] != :failed
    }
  }

  spec harms_nothing = every i in 0..attempts.size { after[i].points >= before[i].points }

  // It rules out no more than it should, or the search could pass over better settings.
  claim result
    == (keeps_clicks
      and practice_score(attempts, after) >= practice_score(attempts, before)
      and (caution == :may_harm or harms_nothing))

  for i, attempt in attempts {
    if blocks_practiced_click(attempt, before[i], after[i]) { return false }
    if caution == :harms_nothing and after[i].points < before[i].points { return false }
  }

  practice_score(attempts, after) >= practice_score(attempts, before)
}

fn practice_score(attempts: [Attempt], judged: [Outcome]) -> Int {
  require judged.size == attempts.size
  claim result == range_list(0, attempts.size).sum(i => {
    if attempts[i].source == :practice { Int(judged[i].points) } else { 0 }
  })

  var total = 0
  for i, attempt in attempts {
    if attempt.source == :practice { total += judged[i].points }
  }

  total
}

fn blocks_practiced_click(attempt: Attempt, before: Outcome, after: Outcome) -> Bool {
  attempt.source == :practice
    and attempt.intention.gesture != :drag
    and before != :failed
    and after == :failed
}
