// Helpers that write pointer logs for the tests.
import ./pointer_log { PointerLog }

// Three 40-pixel targets in a row, with the ids 0, 1 and 2. Their centers are at y = 120, and
// x = 120, 320 and 520.
pub const desk = """
  drag-distance 4
  double-click-delay 500
  double-click-distance 10
  0 target mail 100 100 40 40
  0 target photo 300 100 40 40
  0 target bin 500 100 40 40
  """

pub fn read_text(text: Str) -> PointerLog {
  var reader = pointer_log.Reader.new()
  for line in text.lines() { reader.add_line(line) }
  reader.finish()
}

// The first of `events` is on line 7.
pub fn log_text(events: [Str]) -> Text { "{desk}\n{events.join("\n")}\n" }

pub fn read(events: [Str]) -> PointerLog { read_text(log_text(events)) }

// Reads the events as if they were recorded under another drag distance.
pub fn read_under(drag_distance: Int, events: [Str]) -> PointerLog {
  read_text(log_text(events).replace("drag-distance 4", "drag-distance {drag_distance}"))
}

// Writes two lines: a button goes down at `x`, and comes up `slip` pixels to the right of it.
pub fn press(time: Int, x: Int, slip: Int = 0, held: Int = 100, button: Str = "left") -> Text {
  "{time} down {button} {x} 120\n{time + held} up {button} {x + slip} 120"
}
