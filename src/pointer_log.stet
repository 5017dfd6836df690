// Follows a log's events in order, and gathers them into presses.
import ./desktop { Settings }
import ./log_lines { BadLine, Button, Event, Gesture, Line, SettingName }
import ./log_rules { are_presses_of, is_as_asked, open_ask }
import ./presses { Approach, Intention, Press, Task }
import ./screen { Point, Screen, TargetId }

// A pointer that's been still for longer than this begins a new approach when it moves.
const rest_ms = 300

pub type PointerLog {
  pub readonly settings: Settings,    // These were in force while the log was recorded.
  pub readonly presses: List<Press>,  // These are in the order that the buttons went down.
  pub readonly target_names: List<Text>,
  pub readonly started_at: Size,
  pub readonly lines: ProofOnly<List<Line>>,
}
  // Each `down` line gives exactly one press, with the task that was open then.
  claim are_presses_of(@presses, @lines, @target_names)

// Says why a log is refused.
pub data BadLog { message: Text }

pub type Reader {
  line: Int = 0,
  pub readonly lines: ProofOnly<List<Line>> = proof_only([]),
  settings: Map<SettingName, Size> = Map(),
  screen: Screen = Screen.new(),
  task: Task? = none,
  presses: List<Press> = [],
  held: Map<Button, Size> = Map(),  // This has the position in `presses` of each button's press.
  seen_buttons: Set<Button> = Set(),
  started_at: Size? = none,
  now: Size = 0,
  pointer: Point = Point { x: 0, y: 0 },
  moved_at: Size = 0,
  approach_started_at: Size? = none,
  released_at: Point? = none,
  roam: Size = 0,
}

// Says whether the presses and the open task are what the lines so far stand for. That isn't known
// after a bad line, so a caller can't skip one and carry on.
pub spec fn Reader.is_up_to_date(self) -> Bool {
  @line == @lines.size
    and are_presses_of(@presses, @lines, @screen.names)
    and @task?.line == open_ask(@lines)
    and is_as_asked(@task, @lines, @screen.names)
}

pub fn Reader.new() -> Reader {
  claim result.lines.is_empty() and result.is_up_to_date()

  Reader {}
}

pub fn Reader.add_line(edit self, bytes: [u8]) {
  proved require @is_up_to_date()
  claim if succeeds {
    @lines == old @lines + [log_lines.parse(bytes)] and @is_up_to_date()
  }

  @line += 1
  @follow_line(log_lines.parse(bytes)) catch bad {
    fail BadLog { message: "line {@line}: {bad.reason}" }
  }
}

pub fn Reader.finish(take self) -> PointerLog {
  proved require @is_up_to_date()
  claim if succeeds { result.lines == old @lines }

  // The click that stops a recorder may never be seen to end.
  for button in Button.all { @release(button) }

  settings = Settings {
    drag_distance: @setting(:drag_distance),
    double_click_delay: @setting(:double_click_delay),
    double_click_distance: @setting(:double_click_distance),
  }

  PointerLog {
    settings,
    presses: @presses,
    target_names: @screen.names,
    started_at: @started_at else 0,
    lines: @lines,
  }
}

fn Reader.setting(self, name: SettingName) -> Size {
  @settings.get(name) else fail BadLog { message: "the log has no `{name.word} NUMBER` line" }
}

fn Reader.follow_line(edit self, line: Line) {
  @lines = proof_only(@lines + [line])
  match line {
    :blank => {}
    :setting(name, value) => {
      if @settings.has(name) { fail BadLine { reason: "{name.word} is set twice" } }
      @settings[name] = value
    }
    :event(time, event) => {
      if time < @now {
        fail BadLine { reason: "the time goes back from {@now} to {time}" }
      }

      @started_at = @started_at else time
      @now = time
      @follow_event(event)
    }
  }
}

fn Reader.follow_event(edit self, event: Event) {
  match event {
    :target(name, outline) => @screen.show(name, outline, @line)
    :gone(name) => @screen.hide(@shown_target(name))
    :ask(gesture, name, onto) => @begin_task(gesture, name, onto)
    :done => {
      if @task is none { fail BadLine { reason: "there's no practice task to end" } }
      @task = none
    }
    :move(point) => {
      if @held.is_empty() and (@approach_started_at is none or @now - @moved_at > rest_ms) {
        @approach_started_at = @now
      }

      @move_to(point)
    }
    :down(button, point) => {
      if @held.has(button) {
        fail BadLine { reason: "the {button} button is already down" }
      }

      @seen_buttons.add(button)
      @move_to(point)
      @press(button)
    }
    :up(button, point) => {
      // The click that starts a recorder may never be seen to begin, so allow one such release.
      if @seen_buttons.has(button) and not @held.has(button) {
        fail BadLine { reason: "the {button} button is already up" }
      }

      @seen_buttons.add(button)
      @move_to(point)
      @release(button)
    }
  }
}

fn Reader.shown_target(self, name: Str) -> TargetId {
  @screen.find(name) else fail BadLine { reason: "there's no target `{name}` on the screen" }
}

fn Reader.begin_task(edit self, gesture: Gesture, name: Str, onto: Text?) {
  var intention = Intention { gesture, target: @shown_target(name) }
  if onto is some(destination) {
    if destination == name {
      fail BadLine { reason: "`{name}` can't be dragged onto itself" }
    }

    intention.onto = @shown_target(destination)
  }

  @task = Task { line: @line, intention }
}

fn Reader.move_to(edit self, point: Point) {
  @pointer = point
  @moved_at = @now
  if @released_at is some(origin) { @roam = max(@roam, origin.distance_to(point)) }
  for _, index in @held {
    edit press = @presses[index]
    press.reach = max(press.reach, press.from.distance_to(point))
  }
}

fn Reader.press(edit self, button: Button) {
  overlaps = not @held.is_empty()
  @held[button] = @presses.size
  @presses.push(Press {
    line: @line,
    button,
    overlaps,
    approach: Approach { started_at: @approach_started_at else @now, roam: @roam },
    down_at: @now,
    up_at: @now,
    from: @pointer,
    to: @pointer,
    reach: 0,
    target: @screen.target_at(@pointer),
    dropped_on: none,
    task: @task,
  })

  @approach_started_at = none
}

// Ends the button's press, if it's being held.
fn Reader.release(edit self, button: Button) {
  index = @held.swap_remove(button) else return
  edit press = @presses[index]
  press.up_at = @now
  press.to = @pointer
  press.dropped_on = @screen.target_at(@pointer, ignoring: press.target_id())?.id
  @released_at = @pointer
  @roam = 0
}
