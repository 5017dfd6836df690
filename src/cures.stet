// Replays a log without the retries that other settings would have spared him.
import ./attempts { Attempt, are_in_order }
import ./desktop { Effect, Settings }
import ./pointer_log { PointerLog }
import ./presses { Press, is_bounce }

// Says whether an attempt at a click begins with a slip that these settings turn into a click on
// its target, with no bounce, and with no press of another attempt to make a double-click of it.
pub spec fn begins_with_cure(log: PointerLog, attempt: Attempt, settings: Settings) -> Bool {
  slip = log.presses.get(attempt.start) else return false
  attempt.intention.gesture == :click
    and slip.button == :left
    and log.settings.drag_distance < slip.reach <= settings.drag_distance
    and slip.goes_where_meant(attempt.intention)
    and not slip.slid_off()
    and every i, other in log.presses {
      if i < attempt.start {
        not desktop.completes_double_click(other, slip, settings)
      } else if i >= attempt.end {
        not desktop.completes_double_click(slip, other, settings)
      } else {
        i == attempt.start or other.button != :left or other.down_at - slip.up_at >= 50
      }
    }
}

// Returns what the desktop makes of each press, or none for a press that's left out. This takes one
// pass, since leaving out a retry can decide whether the next attempt's slip is cured.
pub fn replay(log: PointerLog, attempts: [Attempt], settings: Settings) -> List<Effect?> {
  spec in_order = are_in_order(attempts, log.presses.size)

  claim result.size == log.presses.size
  claim every attempt in attempts {
    if in_order and begins_with_cure(log, attempt, settings) { result[attempt.start] == :click }
  }

  var effects = List<Effect?>.filled(log.presses.size, none), previous: Effect? = none
  for at, attempt in attempts {
    invariant every done in attempts[..at] {
      if in_order { done.end <= attempts[at - 1].end }
    }

    invariant if in_order and at < attempts.size and begins_with_cure(log, attempts[at], settings) {
      previous != :double_start
    }

    var i = attempt.start, has_stopped = false
    while i < attempt.end {
      invariant every done in attempts[..at] {
        if in_order and begins_with_cure(log, done, settings) { effects[done.start] == :click }
      }

      invariant if in_order and begins_with_cure(log, attempt, settings) {
        if i == attempt.start {
          previous != :double_start
        } else {
          effects[attempt.start] == :click
        }
      }

      invariant if in_order and i == attempt.end and previous == :double_start {
        at + 1 == attempts.size or not begins_with_cure(log, attempts[at + 1], settings)
      }

      press = log.presses[i]
      if is_cured(press, previous, attempt, log.settings, settings) {
        has_stopped = not bounces(press, log.presses[i + 1..attempt.end])
      }

      var next = i + 1
      while has_stopped and next < attempt.end and log.presses[next].button == :left { next += 1 }

      previous = desktop.effect(previous, press, log.presses[next..], settings)
      effects[i] = previous
      i = next
    }
  }

  effects
}

// Says whether a press that was a drag would be the click that he meant, if he stopped there.
fn is_cured(
  press: Press,
  previous: Effect?,
  attempt: Attempt,
  recorded: Settings,
  tried: Settings,
) -> Bool {
  attempt.intention.gesture == :click
    and press.reach > recorded.drag_distance
    and desktop.effect(previous, press, [], tried) == :click
    and press.goes_where_meant(attempt.intention)
    and not press.slid_off()
}

// He can't help a bounce, so it would have come even after a click that worked.
fn bounces(press: Press, later: [Press]) -> Bool {
  later.first_where(each => each.button == :left) is some(next) and is_bounce(press, next)
}
