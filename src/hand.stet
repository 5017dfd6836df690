// How one person's hand behaves, which sets the limits that the guesses use.
import ./presses { Press }

// A press that ends within this many pixels of where it began hasn't taken anything anywhere.
const still_distance = 3

pub data Hand {
  slip: Size,  // A click may move this many pixels,
  hold: Size,  // and last this many milliseconds.
  pace: Size,  // The presses of a double-click may start this many milliseconds apart.
}

// This is assumed wherever practice doesn't show more.
pub const typical = Hand { slip: 12, hold: 600, pace: 900 }

pub fn Hand.is_brief(self, press: Press) -> Bool { press.held_for() <= @hold }

// Says whether a press seems meant to stay where it was. A small but slow movement doesn't, since
// that's how a slider is nudged.
pub fn Hand.meant_to_stay(self, press: Press) -> Bool {
  press.reach <= @slip and (@is_brief(press) or press.from.distance_to(press.to) <= still_distance)
}
