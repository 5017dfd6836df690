// Guesses what each press was aimed at, which for a near miss isn't what it hit.
import ./desktop { Effect, Settings }
import ./hand { Hand }
import ./presses { Press, could_follow_up, is_bounce }
import ./screen { Target }

// Returns the target that each press seems aimed at.
pub fn find(presses: [Press], effects: [Effect], hand: Hand, own: Settings) -> List<Target?> {
  var aims = presses.map(press => press.target)

  // Only a later press shows what a miss was aimed at, so this works backward.
  for i in reverse 1..presses.size {
    target = aims[i] else continue
    earlier = presses[i - 1]
    if could_follow_up(earlier, presses[i]) and is_near_miss(earlier, target, hand, own) {
      aims[i - 1] = target
    }
  }

  // He doesn't aim afresh for a bounce, or for the second half of a double-click.
  for i in 1..presses.size {
    earlier = presses[i - 1]
    later = presses[i]
    if could_follow_up(earlier, later)
        and earlier.target_id() == later.target_id()
        and (is_bounce(earlier, later) or effects[i] == :double_end) {
      aims[i] = aims[i - 1]
    }
  }

  aims
}

// A press on a neighboring target isn't a miss, but one on the window behind the target may be. He
// can't have aimed at a target that only appeared, or moved there, after he pressed.
fn is_near_miss(press: Press, target: Target, hand: Hand, own: Settings) -> Bool {
  if target.line > press.line { return false }
  if press.target is some(hit) and not hit.outline.encloses(target.outline) { return false }
  hand.meant_to_stay(press, own) and 0 < target.outline.distance_to(press.from) <= hand.slip
}
