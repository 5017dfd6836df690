fn refusal(line: [u8]) -> Text {
  _ = parse(line) catch e { return e.reason }
  "accepted"
}

test "each kind of line is read" {
  point = Point { x: -5, y: 7 }
  expect parse("  # a comment") == :blank
  expect parse("drag-distance 4  # pixels") == :setting(:drag_distance, 4)
  expect parse("0 target mail -5 7 10 1")
    == :event(0, :target("mail", Outline { left: -5, top: 7, right: 4, bottom: 7 }))
  expect parse("1 gone mail") == :event(1, :gone("mail"))
  expect parse("2 ask double-click mail") == :event(2, :ask(:double_click, "mail", none))
  expect parse("3 ask drag mail bin") == :event(3, :ask(:drag, "mail", "bin"))
  expect parse("4 done") == :event(4, :done)
  expect parse("5\tmove -5 7") == :event(5, :move(point))
  expect parse("6 down right -5 7") == :event(6, :down(:right, point))
  expect parse("1799436660000 up left -5 7") == :event(1799436660000, :up(:left, point))
}

test "a bad line is refused with the reason" {
  expect refusal([0xff]) == "this isn't UTF-8 text"
  expect refusal("drag-distance") == "expected `drag-distance NUMBER`"
  expect refusal("drag-distance -1") == "expected a whole number that's 0 or more, but found `-1`"
  expect refusal("1.5 done")
    == "expected a setting, or a time in whole milliseconds, but found `1.5`"
  expect refusal("1") == "expected target, gone, ask, done, move, down or up after the time"
  expect refusal("1 down 5 5") == "expected `TIME down BUTTON X Y`"
  expect refusal("1 down thumb 5 5") == "expected left, right or middle, but found `thumb`"
  expect refusal("1 move 5 x") == "expected a position in whole pixels, but found `x`"
  expect refusal("1 move 5 2147483648") == "2147483648 is too large"
  expect refusal("1 target a 0 0 0 5") == "expected a size of at least 1 pixel, but found `0`"
  expect refusal("1 target a 2147483647 0 2 5") == "2 is too large"
}

test "a line with a word too many or too few is refused, and so is a time that's too large" {
  expect refusal("1 target a 0 0 5") == "expected `TIME target NAME X Y WIDTH HEIGHT`"
  expect refusal("1 gone") == "expected `TIME gone NAME`"
  expect refusal("1 done now") == "expected `TIME done`"
  expect refusal("1 up left 5 5 5") == "expected `TIME up BUTTON X Y`"
  expect refusal("1 ask click mail bin")
    == "expected `click NAME`, `double-click NAME` or `drag NAME [ONTO]` after `ask`"
  expect refusal("72057594037927937 done") == "72057594037927937 is too large"
}
