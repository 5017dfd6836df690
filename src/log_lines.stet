// The syntax of one line of a pointer log.
import ./screen { Outline, Point }

pub type Button = left | right | middle

pub table Gesture | word: Str {
  click           | "click"
  double_click    | "double-click"
  drag            | "drag"
  other_button    | "right- or middle-click"
}

// A log spells a setting as `word`, and a report calls it `label`. Reports keep to this order. A
// range of values goes up by `step`.
pub table SettingName   | word: Str               | label: Str              | unit: Str | step: Size {
  drag_distance         | "drag-distance"         | "drag distance"         | "px"      | 1
  double_click_delay    | "double-click-delay"    | "double-click delay"    | "ms"      | 50
  double_click_distance | "double-click-distance" | "double-click distance" | "px"      | 1
}

pub type Line = blank | setting(SettingName, Size) | event(time: Size, Event)

pub type Event =
  | target(name: Text, Outline)
  | gone(name: Text)
  | ask(Gesture, target: Text, onto: Text?)
  | done
  | move(Point)
  | down(Button, Point)
  | up(Button, Point)

// Says what's wrong with a line.
pub data BadLine { reason: Text }

pub fn parse(bytes: [u8]) -> Line {
  text = bytes.utf8() else fail BadLine { reason: "this isn't UTF-8 text" }
  words = text.cut('#').0.words().list()
  first = words.first() else return :blank
  if SettingName.all.first_where(name => name.word == first) is some(name) {
    [_, value] = words else fail expected("`{first} NUMBER`")
    return :setting(name, parse_size(value, "a whole number that's 0 or more"))
  }

  :event(parse_size(first, "a setting, or a time in whole milliseconds"), parse_event(words[1..]))
}

fn parse_event(words: [Str]) -> Event {
  // A press, or the beginning or end of a task, is read from just the lines that say so.
  claim if succeeds {
    match result {
      :down(button, _) => words is ["down", name, _, _] and name == button.name
      :ask(gesture, target, none) =>
        words is ["ask", verb, name] and verb == gesture.word and name == target
      :ask(gesture, target, some(onto)) => words is ["ask", verb, name, destination]
        and verb == gesture.word
        and name == target
        and destination == onto
      :done => words is ["done"]
      else => words is not ["down" | "ask" | "done", ..]
    }
  }

  match words {
    ["target", name, x, y, width, height] =>
      :target(name, parse_outline(parse_point(x, y), width, height))
    ["gone", name] => :gone(name)
    ["ask", "click", name] => :ask(:click, name, none)
    ["ask", "double-click", name] => :ask(:double_click, name, none)
    ["ask", "drag", name] => :ask(:drag, name, none)
    ["ask", "drag", name, onto] => :ask(:drag, name, onto)
    ["done"] => :done
    ["move", x, y] => :move(parse_point(x, y))
    ["down", button, x, y] => :down(parse_button(button), parse_point(x, y))
    ["up", button, x, y] => :up(parse_button(button), parse_point(x, y))
    else => fail expected(usage(words.first() else ""))
  }
}

table usage(event: Str) -> Str {
  "target" => "`TIME target NAME X Y WIDTH HEIGHT`"
  "gone"   => "`TIME gone NAME`"
  "ask"    => "`click NAME`, `double-click NAME` or `drag NAME [ONTO]` after `ask`"
  "done"   => "`TIME done`"
  "move"   => "`TIME move X Y`"
  "down"   => "`TIME down BUTTON X Y`"
  "up"     => "`TIME up BUTTON X Y`"
  else     => "target, gone, ask, done, move, down or up after the time"
}

fn parse_button(word: Str) -> Button {
  Button.from_name(word) else fail unexpected(word, "left, right or middle")
}

fn parse_size(word: Str, wanted: Str) -> Size {
  number = word.parse_digits(10) else fail unexpected(word, wanted)
  Size.of(number) else fail too_large(word)
}

fn parse_point(x: Str, y: Str) -> Point { Point { x: parse_coordinate(x), y: parse_coordinate(y) } }

fn parse_coordinate(word: Str) -> i32 {
  number = word.to_int() else fail unexpected(word, "a position in whole pixels")
  i32.of(number) else fail too_large(word)
}

fn parse_outline(corner: Point, width: Str, height: Str) -> Outline {
  Outline {
    left: corner.x,
    top: corner.y,
    right: parse_far_edge(corner.x, width),
    bottom: parse_far_edge(corner.y, height),
  }
}

fn parse_far_edge(near_edge: i32, word: Str) -> i32 {
  wanted = "a size of at least 1 pixel"
  length = parse_size(word, wanted)
  if length == 0 { fail unexpected(word, wanted) }
  i32.of(Int(near_edge) + length - 1) else fail too_large(word)
}

fn expected(wanted: Str) -> BadLine { BadLine { reason: "expected {wanted}" } }

fn unexpected(word: Str, wanted: Str) -> BadLine { expected("{wanted}, but found `{word}`") }

fn too_large(word: Str) -> BadLine { BadLine { reason: "{word} is too large" } }
