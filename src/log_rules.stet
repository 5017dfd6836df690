// Says which presses a log's lines stand for. Only claims use this. Lines are numbered from 1.
import ./log_lines { Line }
import ./presses { Press, Task }
import ./screen { TargetId }

// Says whether there's exactly one press for each `down` line, in order, with that line's time,
// button and position, and with the task that was open there.
pub spec fn are_presses_of(presses: [Press], lines: [Line], names: [Text]) -> Bool {
  presses.map(press => press.line) == down_lines(lines) and every press in presses {
    lines.get(press.line - 1) is some(:event(time, :down(button, point)))
      and press.down_at == time
      and press.button == button
      and press.from == point
      and press.task?.line == open_ask(lines[..press.line])
      and is_as_asked(press.task, lines, names)
  }
}

spec fn down_lines(lines: [Line]) -> [Int] {
  last = lines.last() else return []
  earlier = down_lines(lines[..lines.size - 1])
  if last is :event(_, :down(_, _)) { earlier + [lines.size] } else { earlier }
}

// Returns the number of the last `ask` line, unless a `done` has followed it.
pub spec fn open_ask(lines: [Line]) -> Int? {
  match try lines.last() {
    :event(_, :ask(_, _, _)) => lines.size
    :event(_, :done) => none
    else => open_ask(lines[..lines.size - 1])
  }
}

// Says whether a task has the gesture, the target and the destination that its line names.
pub spec fn is_as_asked(task: Task?, lines: [Line], names: [Text]) -> Bool {
  Task { line, intention } = task else return true
  lines.get(line - 1) is some(:event(_, :ask(gesture, target, onto)))
    and intention.gesture == gesture
    and is_named(intention.target, target, names)
    and if onto is some(destination) {
      is_named(intention.onto, destination, names)
    } else {
      intention.onto is none
    }
}

spec fn is_named(target: TargetId?, name: Text, names: [Text]) -> Bool {
  target is some(id) and id < names.size and names[id] == name
}
