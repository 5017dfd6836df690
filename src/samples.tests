// Helpers that write pointer logs for the tests.
import ./pointer_log { PointerLog }

// The settings and the icons that a log begins with. The icons stand in a row, with their corners
// at y = 100, and x = 100, 300, 500 and so on. Their ids count from 0.
//
// So `Desk {}` has icons whose centers are at y = 120, and x = 120, 320 and 520, and the first of
// its events is on line 7. A test that needs another desk names just what differs.
pub data Desk {
  drag_distance: Int = 4,
  double_click_delay: Int = 500,
  double_click_distance: Int = 10,
  icons: List<Text> = ["mail", "photo", "bin"],
  icon_width: Int = 40,
  icon_height: Int = 40,
}

// Returns the text of a log of these events.
pub fn Desk.log(self, events: [Str]) -> Text {
  var text = "drag-distance {@drag_distance}\n"
  text.add("double-click-delay {@double_click_delay}\n")
  text.add("double-click-distance {@double_click_distance}\n")
  for i, name in @icons {
    text.add("0 target {name} {100 + 200 * i} 100 {@icon_width} {@icon_height}\n")
  }

  for event in events { text.add("{event}\n") }

  text
}

pub fn read_text(text: Str) -> PointerLog {
  var reader = pointer_log.Reader.new()
  for line in text.lines() { reader.add_line(line) }
  reader.finish()
}

pub fn read(events: [Str], desk: Desk = Desk {}) -> PointerLog { read_text(desk.log(events)) }

// Writes two lines: a button goes down at `x`, and comes up `slip` pixels to the right of it.
pub fn press(
  time: Int,
  x: Int,
  slip: Int = 0,
  held: Int = 100,
  button: Str = "left",
  y: Int = 120,
) -> Text {
  "{time} down {button} {x} {y}\n{time + held} up {button} {x + slip} {y}"
}
