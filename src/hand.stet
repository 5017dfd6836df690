// How one person's hand behaves, which sets the limits that the guesses use.
import ./desktop { Settings }
import ./pointer_log { PointerLog }
import ./presses { Press }

// A press that ends within this many pixels of where it began hasn't taken anything anywhere.
const still_distance = 3

// A press within the first two limits is taken for a click. So are some that pass one of them, as
// `meant_to_stay` says.
pub data Hand {
  slip: Int,  // A slip moves up to this many pixels, though a click that worked may move farther.
  hold: Int,  // A press is brief if it lasts up to this many milliseconds.
  pace: Int,  // The presses of a double-click may start this many milliseconds apart.
}

// This is assumed wherever practice doesn't show more.
pub const typical = Hand { slip: 12, hold: 600, pace: 900 }

pub fn Hand.is_brief(self, press: Press) -> Bool { press.held_for() <= @hold }

// Says whether a press seems meant to stay where it was. A small but slow movement doesn't, since
// that's how a slider is nudged. A brief one does if it worked as a click under the log's `own`
// settings, however far it moved.
pub fn Hand.meant_to_stay(self, press: Press, own: Settings) -> Bool {
  if @is_brief(press) and press.reach <= own.drag_distance and not press.slid_off() { return true }
  press.reach <= @slip and (@is_brief(press) or press.from.distance_to(press.to) <= still_distance)
}

spec fn is_practice_drag(press: Press, own: Settings) -> Bool {
  press.task?.intention.gesture == :drag and desktop.is_drag(press, own)
}

// Widens the typical limits to fit his practice, but not so far that a drag he completed there
// would pass for a slip.
pub fn learn(log: PointerLog) -> Hand {
  // The slip limit is lowered only to just under something that he was asked to drag, and did.
  claim result.slip >= typical.slip or any press in log.presses {
    is_practice_drag(press, log.settings) and press.reach == result.slip + 1
  }

  var slips = List<Int>(), holds = List<Int>(), paces = List<Int>(), drags = List<Press>()
  for run in log.presses.chunks_by(press => press.task) {
    invariant every drag in drags {
      log.presses.has(drag) and is_practice_drag(drag, log.settings)
    }

    task = run[0].task else continue
    tries = run.filter(press => press.button == :left)
    if task.intention.gesture == :drag {
      completed = tries.filter(
        press => desktop.drags(press, log.settings) and press.goes_where_meant(task.intention)
      )
      if completed.max_by(press => press.reach) is some(longest) { drags.push(longest) }
      continue
    }

    // Later presses may be corrections, such as dragging an icon back.
    [first, ..] = tries else continue
    slips.push(first.reach)
    holds.push(first.held_for())
    if task.intention.gesture == :double_click and tries.get(1) is some(second) {
      paces.push(second.down_at - first.down_at)
    }
  }

  var hand = Hand {
    slip: widened(typical.slip, slips),
    hold: widened(typical.hold, holds),
    pace: widened(typical.pace, paces),
  }

  for drag in drags {
    if hand.is_brief(drag) and still_distance < drag.reach <= hand.slip {
      hand.slip = drag.reach - 1
    }
  }

  hand
}

// Allows half as much again as the upper quartile. A short practice won't show his worst, and one
// wild press shouldn't set the limit.
fn widened(limit: Size, samples: [Int]) -> Int {
  // No limit is raised on the evidence of one value alone.
  claim result == limit or samples.count(sample => 3 * sample >= 2 * result) >= 2

  if samples.size < 2 { return limit }
  quartile = samples.sorted()[(samples.size - 1) * 3 / 4]
  max(limit, quartile + quartile / 2)
}
