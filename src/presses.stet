// What a pointer log comes down to: its button presses, and the practice tasks around them.
import ./log_lines { Button, Gesture }
import ./screen { Point, Target, TargetId }

// A button that goes down again this soon after it came up wasn't pressed on purpose.
const bounce_ms = 50

// After a longer pause or a wider excursion than these, he's moved on to something else.
const retry_window_ms = 2000
const retry_roam = 100

pub data Intention {
  gesture: Gesture,
  target: TargetId?,       // This is none for a place outside every outline.
  onto: TargetId? = none,  // A drag has to end on this target, if there is one.
}

// Something that he was asked to do in practice. Its line tells it from a task that asks the same.
pub data Task { line: Int, intention: Intention }

// How the pointer came to a press.
pub data Approach {
  started_at: Size,
  roam: Size,  // This is the farthest that it got from where a button was last released.
}

// One button, from going down to coming up. Times are milliseconds, and distances are pixels.
pub data Press {
  line: Int,
  button: Button,
  overlaps: Bool,  // Another button was being held when this one went down.
  approach: Approach,
  down_at: Size,
  up_at: Size,
  from: Point,
  to: Point,
  reach: Size,            // This is the farthest that the pointer got from `from` while held.
  target: Target?,        // This was under `from`.
  dropped_on: TargetId?,  // This was under `to`, apart from `target`.
  task: Task?,
}

pub fn Press.target_id(self) -> TargetId? { @target?.id }

pub fn Press.held_for(self) -> Int { @up_at - @down_at }

// Says whether the button came up outside the outline that it went down in.
pub fn Press.slid_off(self) -> Bool {
  claim (not result)
    == if @target?.outline is some(edges) {
      edges.left <= @to.x <= edges.right and edges.top <= @to.y <= edges.bottom
    }

  @target is some(target) and not target.outline.contains(@to)
}

// Says whether a press begins on the intended target, and ends on the destination if there is one.
pub fn Press.goes_where_meant(self, intention: Intention) -> Bool {
  @target_id() == intention.target and (intention.onto is none or @dropped_on == intention.onto)
}

pub fn is_bounce(earlier: Press, later: Press) -> Bool { later.down_at - earlier.up_at < bounce_ms }

// Says whether two left presses are close enough, in time and place, to be parts of one attempt.
pub fn could_follow_up(earlier: Press, later: Press) -> Bool {
  earlier.button == :left
    and later.button == :left
    and earlier.task == later.task
    and later.down_at - earlier.up_at <= retry_window_ms
    and later.approach.roam <= retry_roam
}
