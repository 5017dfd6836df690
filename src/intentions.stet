// Guesses what a run of main presses was meant to do.
import ./clues { Clues }
import ./desktop
import ./log_lines { Gesture }
import ./presses { Intention, Press }
import ./roles { Role, is_meant_drag }

pub fn find(clues: Clues, roles: [Role], start: Size, end: Size) -> Intention {
  Intention { gesture: gesture(clues, roles, start, end), target: clues.aim(start) }
}

// Says whether a press was brief, and the desktop made a click of it where it went down.
spec fn was_brief_click(clues: Clues, press: Press) -> Bool {
  press.up_at <= press.down_at + clues.hand.hold
    and desktop.is_still(press, clues.own)
    and not press.slid_off()
}

fn gesture(clues: Clues, roles: [Role], start: Size, end: Size) -> Gesture {
  require end <= clues.presses.size

  // Brief presses that worked as clicks are never taken for a drag, however far they moved.
  claim if result == :drag {
    any i in start..end { not was_brief_click(clues, clues.presses[i]) }
  }

  if clues.presses[start].button != :left { return :other_button }
  for i in start..end {
    if is_meant_drag(clues, roles, i) { return :drag }
  }

  if roles[start..end].has(:second) { :double_click } else { :click }
}
