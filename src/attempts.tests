import ./samples { press, read }

test "practice overrules guesses that join everything, or nothing" {
  log = read([
    press(0, 120),
    press(200, 120),
    "400 ask click mail",
    press(400, 120, slip: 400),
    press(60_000, 520),
    "61000 ask click mail",
    press(61_000, 120),
    "62000 ask drag photo",  // He skips this one.
    "63000 done",
    press(63_000, 120),
  ])
  guessed = Intention { gesture: :drag, target: 2 }
  asked = Intention { gesture: :click, target: 0 }
  joins = each(true, false)
  lead_in = if joins { List.filled(1, (0, 2)) } else { [(0, 1), (1, 2)] }

  attempts = group(log.presses, _ => joins, (_, _) => guessed)
  expect attempts.map(attempt => (Int(attempt.start), Int(attempt.end)))
    == lead_in + [(2, 4), (4, 5), (5, 6)]
  expect attempts.last_items(4).map(attempt => (attempt.source, attempt.intention))
    == [(:guess, guessed), (:practice, asked), (:practice, asked), (:guess, guessed)]
}

test "no presses make no attempts" {
  expect group([], _ => true, (_, _) => Intention { gesture: :click, target: none }).is_empty()
}
