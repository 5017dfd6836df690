import ./samples { press, read, read_text }

// Returns "What happened" in the last attempt.
fn what_happened(events: [Str]) -> Text {
  session = Session(read(events))
  describe_presses(session, session.attempts[session.attempts.size - 1])
}

test "a slow double-click is timed from its first click, and not from a stray button" {
  expect what_happened([
    "0 ask double-click mail",
    "0 down left 120 120",
    press(50, 120, held: 10, button: "right"),
    "100 up left 120 120",
    press(700, 120),
  ]) == "clicked, stray right button, clicked after 700 ms"
}

test "the click that he was asked for isn't called a stray" {
  expect what_happened([
    "0 ask click mail",
    "0 down right 120 120",
    press(10, 120, slip: 8),
    "200 up right 128 120",
  ]) == "stray right button, dragged 8 px"
}

test "a click that comes up outside its target slid off" {
  expect what_happened([press(0, 138, slip: 2)]) == "slid off"
}

test "times count from the log's first timed line" {
  settings = samples.desk.lines()[..3].join("\n")
  log = read_text("{settings}\n90000 target mail 100 100 40 40\n{press(151_500, 120)}")
  expect attempts(Session(log)).contains("\n   5  1:01.5  guess ")
}
