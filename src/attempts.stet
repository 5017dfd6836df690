// Groups presses into attempts. The guesses only propose a grouping, and practice overrules it.
import ./presses { Intention, Press, Task }

pub type Source = practice | guess

// One thing that he set out to do, and the presses at the positions `start..end` that he spent on
// it.
pub data Attempt { start: Size, end: Size, intention: Intention, source: Source }

pub spec fn Attempt.owns(self, position: Int) -> Bool { @start <= position < @end }

// Says whether the attempts go through `press_count` presses in order, with no gap or overlap.
pub spec fn are_in_order(attempts: [Attempt], press_count: Int) -> Bool {
  (attempts.last()?.end else 0) == press_count and every k, attempt in attempts {
    attempt.start < attempt.end <= press_count
      and attempt.start == if k == 0 { 0 } else { attempts[k - 1].end }
  }
}

// Says whether an attempt takes a press for what practice knows it to be. A press outside practice
// can only be guessed at.
pub spec fn agrees_with_practice(attempt: Attempt, press: Press) -> Bool {
  match press.task {
    some(task) => attempt.source == :practice and attempt.intention == task.intention
    none => attempt.source == :guess
  }
}

// The guesses are `seems_to_continue(i)`, which says whether press i carries on from the one before
// it, and `seems_meant(start, end)`, which says what a run of presses was for.
pub fn group(
  presses: [Press],
  seems_to_continue: pure fn(Size) -> Bool,
  seems_meant: pure fn(Size, Size) -> Intention,
) -> List<Attempt> {
  // Every press belongs to exactly one attempt, and no attempt is made up.
  claim every i in 0..presses.size { result.count(attempt => attempt.owns(i)) == 1 }
  claim every attempt in result { attempt.start < attempt.end <= presses.size }
  claim are_in_order(result, presses.size)

  // Whatever is guessed, a press in practice means what was asked.
  claim every attempt in result {
    every i in attempt.start..attempt.end { agrees_with_practice(attempt, presses[i]) }
  }

  // Whatever is guessed, no attempt mixes two tasks, and no task is cut in two.
  claim every attempt in result {
    every i in attempt.start..attempt.end { presses[i].task == presses[attempt.start].task }
  }

  claim every attempt in result {
    if attempt.source == :practice and attempt.end < presses.size {
      presses[attempt.end].task != presses[attempt.start].task
    }
  }

  var attempts = List<Attempt>(), start: Size = 0
  while start < presses.size {
    invariant every i in 0..presses.size {
      attempts.count(attempt => attempt.owns(i)) == if i < start { 1 } else { 0 }
    }

    task = presses[start].task
    var end = start + 1
    while end < presses.size and presses[end].task == task {
      if task is none and not seems_to_continue(end) { break }
      end += 1
    }

    attempts.push(match task {
      some(known) => Attempt { start, end, intention: known.intention, source: :practice }
      none => Attempt { start, end, intention: seems_meant(start, end), source: :guess }
    })

    start = end
  }

  attempts
}
