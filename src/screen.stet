// Positions on the screen, and the outlines of the things that can be clicked there.

// Coordinates may be negative, as on a second monitor to the left of the first.
pub data Point { x: i32, y: i32 }

// Desktops test each axis separately, so a distance is the larger of the two and not the diagonal.
pub fn Point.distance_to(self, other: Point) -> Size {
  max((Int(@x) - other.x).abs(), (Int(@y) - other.y).abs())
}

// A rectangle. All four of its edges are inside it.
pub data Outline { left: i32, top: i32, right: i32, bottom: i32 }

pub fn Outline.contains(self, point: Point) -> Bool {
  @left <= point.x <= @right and @top <= point.y <= @bottom
}

pub fn Outline.encloses(self, inner: Outline) -> Bool {
  @left <= inner.left and inner.right <= @right and @top <= inner.top and inner.bottom <= @bottom
}

// This is 0 for a point inside.
pub fn Outline.distance_to(self, point: Point) -> Size {
  across = max(Int(@left) - point.x, Int(point.x) - @right)
  down = max(Int(@top) - point.y, Int(point.y) - @bottom)
  max(max(across, down), 0)
}

// A target's position in its screen's `names`. It stays the same when the target moves.
pub type TargetId = Size

// A target, where it was at some moment, and the line of the log that put it there.
pub data Target { id: TargetId, outline: Outline, line: Int }

pub type Screen {
  pub readonly names: List<Text> = [],
  ids: Map<Text, TargetId> = Map(),
  layers: List<Target?> = [],  // Later ones lie on top. A target that's hidden leaves a gap.
  layer_of: Map<TargetId, Size> = Map(),  // This has the position of each target in `layers`.
}
  claim every name, id in @ids { id < @names.size and @names[id] == name }

pub fn Screen.new() -> Screen { Screen {} }

// Shows a new target, or moves one that's already shown. Either way it goes on top.
pub fn Screen.show(edit self, name: Str, outline: Outline, line: Int) {
  claim (old @names).is_prefix_of(@names)

  id = @ids.get_or_insert(name, @names.size)
  if id == @names.size { @names.push(name) }
  @hide(id)
  @layer_of[id] = @layers.size
  @layers.push(Target { id, outline, line })
}

pub fn Screen.hide(edit self, id: TargetId) {
  layer = @layer_of.swap_remove(id) else return
  @layers[layer] = none

  // Closing each gap at once would move all the targets above it.
  if @layers.size > 2 * @layer_of.size { @close_gaps() }
}

fn Screen.close_gaps(edit self) {
  @layers.retain(layer => layer is not none)
  for position, layer in @layers {
    if layer is some(target) { @layer_of[target.id] = position }
  }
}

// Returns none unless the target is being shown.
pub fn Screen.find(self, name: Str) -> TargetId? {
  id = try @ids.get(name)
  if @layer_of.has(id) { id } else { none }
}

// Returns the topmost target at a point. A target that's being dragged stays under the pointer, so
// pass it as `ignoring` to see what it would be dropped on.
pub fn Screen.target_at(self, point: Point, ignoring: TargetId? = none) -> Target? {
  for layer in reverse @layers {
    if layer is some(target) and target.outline.contains(point) and ignoring != target.id {
      return target
    }
  }

  none
}

test "distance is measured along the longer axis" {
  expect Point { x: -3, y: 10 }.distance_to(Point { x: 2, y: 6 }) == 5
  expect Point { x: 2, y: 0 }.distance_to(Point { x: 0, y: 7 }) == 7
}

test "an outline's distance is to its nearest edge" {
  outline = Outline { left: 0, top: 10, right: 9, bottom: 19 }
  (x, y, distance) = each((5, 15, 0), (-2, 15, 2), (12, 15, 3), (5, 6, 4), (10, 24, 5))
  expect outline.distance_to(Point { x: i32(x), y: i32(y) }) == distance
}

test "an outline encloses itself, and nothing that passes one of its edges" {
  outline = Outline { left: 0, top: 10, right: 9, bottom: 19 }
  expect outline.encloses(outline)
  expect not outline.encloses(
    each(
      Outline { ..outline, left: -1 },
      Outline { ..outline, top: 9 },
      Outline { ..outline, right: 10 },
      Outline { ..outline, bottom: 20 },
    )
  )
}

test "the target that was shown last is on top" {
  var screen = Screen.new()
  square = Outline { left: 0, top: 0, right: 9, bottom: 9 }
  corner = Point { x: 9, y: 9 }
  for line, name in ["a", "b", "a"] { screen.show(name, square, line) }
  expect screen.names == ["a", "b"]
  expect screen.target_at(corner) == Target { id: 0, outline: square, line: 2 }
  expect screen.target_at(corner, ignoring: 0)?.id == 1
  expect screen.target_at(Point { x: 10, y: 9 }) is none

  screen.hide(0)
  expect screen.target_at(corner)?.id == 1
  expect screen.find("a") is none
  expect screen.find("b") == 1
}

test "a screen agrees with a plain list of what's shown" (steps: List<(u8, Bool, Bool)>) {
  var screen = Screen.new(), plain = List<(Text, Outline)>()
  for (number, is_shown, is_wide) in steps {
    name = "{number % 4}"
    outline = Outline { left: 0, top: 0, right: if is_wide { 9 } else { 4 }, bottom: 9 }
    plain.retain(each => each.0 != name)
    if is_shown {
      screen.show(name, outline, line: 0)
      plain.push((name, outline))
    } else if screen.find(name) is some(id) {
      screen.hide(id)
    }

    for id, known in screen.names {
      expect screen.find(known) == if plain.any(each => each.0 == known) { id } else { none }
      for point in [Point { x: 0, y: 0 }, Point { x: 9, y: 0 }] {
        found = screen.target_at(point, ignoring: id)
        expect found.map(target => (copy screen.names[target.id], target.outline))
          == plain.last_where(each => each.1.contains(point) and each.0 != known)
      }
    }
  }
}
