// A model of how a desktop turns button presses into clicks, double-clicks and drags.
import ./presses { Press }

pub data Settings {
  drag_distance: Size,          // A press that moves more pixels than this is a drag.
  double_click_delay: Size,     // Two clicks are a double-click if they start within this many ms,
  double_click_distance: Size,  // and within this many pixels.
}

// What the desktop makes of one press.
pub type Effect = click | double_start | double_end | drag | other_button

// Replays the whole log and not one attempt at a time, since a long delay can join a click to the
// first press of the next attempt.
pub fn replay(presses: [Press], settings: Settings) -> List<Effect> {
  claim result.size == presses.size

  // The drags are just the left presses that move farther than the drag distance.
  claim every i, press in presses {
    (result[i] == :drag) == (press.button == :left and press.reach > settings.drag_distance)
  }

  var effects = List<Effect>()
  effects.reserve(presses.size)
  for i, press in presses {
    effects.push(effect(effects.last(), press, presses[i + 1..], settings))
  }

  effects
}

// `previous` is what the desktop made of the press before this one. Only the first of the `later`
// presses matters, and it comes in a slice because an optional one would be copied on every call.
pub fn effect(previous: Effect?, press: Press, later: [Press], settings: Settings) -> Effect {
  if not stays_a_click(press, settings) {
    if press.button == :left { :drag } else { :other_button }
  } else if previous is some(:double_start) {
    :double_end
  } else if not later.is_empty() and completes_double_click(press, later[0], settings) {
    :double_start
  } else {
    :click
  }
}

fn stays_a_click(press: Press, settings: Settings) -> Bool {
  press.button == :left and press.reach <= settings.drag_distance
}

pub fn completes_double_click(first: Press, second: Press, settings: Settings) -> Bool {
  second.down_at - first.down_at <= settings.double_click_delay
    and stays_a_click(second, settings)
    and second.target_id() == first.target_id()
    and first.from.distance_to(second.from) <= settings.double_click_distance
}
