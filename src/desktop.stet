// A model of how a desktop turns button presses into clicks, double-clicks and drags.
import ./log_lines { SettingName }
import ./presses { Press }

pub data Settings {
  drag_distance: Size,          // A press that moves more pixels than this is a drag.
  double_click_delay: Size,     // Two clicks are a double-click if they start within this many ms,
  double_click_distance: Size,  // and within this many pixels.
}

pub fn Settings.get(self, name: SettingName) -> Size {
  match name {
    :drag_distance => @drag_distance
    :double_click_delay => @double_click_delay
    :double_click_distance => @double_click_distance
  }
}

// Returns these settings, but with one of them back at its value in `own`.
pub fn Settings.keeping(self, name: SettingName, own: Settings) -> Settings {
  claim every other in SettingName.all {
    result.get(other) == if other == name { own.get(other) } else { @get(other) }
  }

  match name {
    :drag_distance => Settings { ..self, drag_distance: own.drag_distance }
    :double_click_delay => Settings { ..self, double_click_delay: own.double_click_delay }
    :double_click_distance => Settings { ..self, double_click_distance: own.double_click_distance }
  }
}

// Says whether none of these settings is larger than it is in `other`.
pub spec fn Settings.is_within(self, other: Settings) -> Bool {
  @drag_distance <= other.drag_distance
    and @double_click_delay <= other.double_click_delay
    and @double_click_distance <= other.double_click_distance
}

// What the desktop makes of one press.
pub type Effect = click | double_start | double_end | drag | other_button

// Says whether a press is of the left button, and no drag.
pub spec fn is_still(press: Press, settings: Settings) -> Bool {
  press.button == :left and press.reach <= settings.drag_distance
}

// Says whether a press is of the left button, and passes the drag distance.
pub spec fn is_drag(press: Press, settings: Settings) -> Bool {
  press.button == :left and press.reach > settings.drag_distance
}

// Says whether two presses in a row make a double-click, unless the first has just finished one.
pub spec fn would_join(first: Press, second: Press, settings: Settings) -> Bool {
  is_still(first, settings)
    and is_still(second, settings)
    and first.target?.id == second.target?.id
    and second.down_at <= first.down_at + settings.double_click_delay
    and (Int(first.from.x) - second.from.x).abs() <= settings.double_click_distance
    and (Int(first.from.y) - second.from.y).abs() <= settings.double_click_distance
}

// Replays the whole log and not one attempt at a time, since a long delay can join a click to the
// first press of the next attempt.
pub fn replay(presses: [Press], settings: Settings) -> List<Effect> {
  claim result.size == presses.size

  // The drags are just the left presses that move farther than the drag distance.
  claim every i, press in presses {
    (result[i] == :drag) == (press.button == :left and press.reach > settings.drag_distance)
  }

  claim every i, press in presses { (result[i] == :other_button) == (press.button != :left) }

  // The double-clicks are just the pairs that would join, and a third click starts afresh.
  claim every i, press in presses {
    (result[i] == :double_end)
      == (i > 0 and would_join(presses[i - 1], press, settings) and result[i - 1] != :double_end)
  }

  claim every i in 0..presses.size {
    (result[i] == :double_start) == (i + 1 < presses.size and result[i + 1] == :double_end)
  }

  var effects = List<Effect>()
  effects.reserve(presses.size)
  for i, press in presses {
    invariant every j in 0..i {
      (effects[j] == :double_start)
        == (effects[j] != :double_end
          and j + 1 < presses.size
          and would_join(presses[j], presses[j + 1], settings))
    }

    effects.push(effect(effects.last(), press, presses[i + 1..], settings))
  }

  effects
}

// `previous` is what the desktop made of the press before this one. Only the first of the `later`
// presses matters, and it comes in a slice because an optional one would be copied on every call.
pub fn effect(previous: Effect?, press: Press, later: [Press], settings: Settings) -> Effect {
  if not stays_a_click(press, settings) {
    if press.button == :left { :drag } else { :other_button }
  } else if previous is some(:double_start) {
    :double_end
  } else if not later.is_empty() and completes_double_click(press, later[0], settings) {
    :double_start
  } else {
    :click
  }
}

pub fn drags(press: Press, settings: Settings) -> Bool {
  press.button == :left and not stays_a_click(press, settings)
}

fn stays_a_click(press: Press, settings: Settings) -> Bool {
  press.button == :left and press.reach <= settings.drag_distance
}

pub fn completes_double_click(first: Press, second: Press, settings: Settings) -> Bool {
  second.down_at - first.down_at <= settings.double_click_delay
    and stays_a_click(second, settings)
    and second.target_id() == first.target_id()
    and first.from.distance_to(second.from) <= settings.double_click_distance
}
