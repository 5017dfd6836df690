import ./samples { Desk, press, read }

// Returns the drag distance and the delay, first as recommended and then to harm nothing.
fn advice_for(events: [Str]) -> ((Int, Int), (Int, Int)) {
  Advice { recommended, harmless } = advise(Session(read(events)))
  (
    (recommended.drag_distance, recommended.double_click_delay),
    (harmless.drag_distance, harmless.double_click_delay),
  )
}

// Writes `count` clicks outside practice, ten seconds apart, that each slip by 10 pixels.
fn slips(count: Int) -> Text {
  List.filled_by(count, i => press(10_000 * (i + 1), 120, slip: 10)).join("\n")
}

test "settings that already work, or have nothing to go on, are kept" {
  expect advice_for([]) == ((4, 500), (4, 500))
  expect advice_for([press(0, 120), press(5000, 320, slip: 200)]) == ((4, 500), (4, 500))
}

test "the smallest change that does the job is chosen" {
  expect advice_for([slips(1)]) == ((10, 500), (10, 500))
  expect advice_for(["0 ask double-click mail", press(0, 120), press(710, 120)])
    == ((4, 750), (4, 750))
}

test "settings that are too generous are brought down" {
  expect advice_for(["0 ask drag photo", press(0, 320, slip: 4)]) == ((3, 500), (3, 500))
  expect advice_for(["0 ask drag photo", press(0, 320, slip: 3)]) == ((4, 500), (4, 500))
  expect advice_for(["0 ask click bin", press(0, 520), "400 ask click bin", press(400, 520)])
    == ((4, 350), (4, 350))
}

test "a guessed drag is given up only for a better score" {
  nudge = press(0, 320, slip: 8, held: 900)
  expect advice_for([nudge, slips(1)]) == ((4, 500), (4, 500))
  expect advice_for([nudge, slips(2)]) == ((10, 500), (4, 500))
}

test "no number of guesses outvotes practice" {
  expect advice_for(["0 ask drag photo", press(0, 320, slip: 8, held: 900), "900 done", slips(50)])
    == ((4, 500), (4, 500))
}

test "a click from practice is never given up, even for a better score in practice" {
  var events = "0 ask click bin\n{press(0, 520)}\n600 ask click bin\n{press(600, 520)}"
  for time in 10_000..=50_000 by 10_000 {
    events.add("\n{time} ask double-click mail\n{press(time, 120)}\n{press(time + 700, 120)}")
  }

  expect advice_for([events]) == ((4, 500), (4, 500))
}

test "of settings that score the same, the one that harms fewest is chosen" {
  // At 10 px, two slips are saved and the nudge is blocked. At 6 px, just one slip is saved.
  session = Session(read([press(0, 320, slip: 8, held: 900), press(5000, 120, slip: 6), slips(1)]))
  choices = List.filled_by(2, i => Settings { ..session.log.settings, drag_distance: 10 - 4 * i })
  expect best(session, choices, :may_harm).drag_distance == 6
}

test "the search reaches the ends of its range, and goes no farther" {
  background = "0 target wall 0 0 900 900\n0 ask click wall"
  expect advice_for([background, press(0, 120, slip: 100)]).0 == (100, 500)
  expect advice_for([background, press(0, 120, slip: 101)]).0 == (4, 500)

  next_door = "0 target tray 140 100 40 40\n0 ask drag mail tray"
  expect advice_for([next_door, press(0, 139, slip: 2)]).0 == (1, 500)
  expect advice_for([next_door, press(0, 139, slip: 1)]).0 == (4, 500)

  slow = "0 ask double-click mail\n{press(0, 120)}"
  expect advice_for([slow, press(2000, 120)]).0 == (4, 2000)
  expect advice_for([slow, press(2001, 120)]).0 == (4, 500)

  quick = "0 ask click mail\n{press(0, 120)}\n100 ask click mail"
  expect advice_for([quick, press(201, 120)]).0 == (4, 200)
  expect advice_for([quick, press(200, 120)]).0 == (4, 500)
}

// Returns the double-click distance that's recommended for a double-click that lands `apart`.
fn distance_for(own: Int, apart: Int) -> Size {
  events = ["0 ask double-click mail", press(0, 100), press(300, 100 + apart)]
  log = read(events, Desk { double_click_distance: own })
  advise(Session(log)).recommended.double_click_distance
}

test distance_for {
  4, 4   => 4
  4, 5   => 8
  4, 9   => 12
  4, 13  => 16
  4, 17  => 24
  4, 32  => 32
  4, 33  => 4
  13, 14 => 16
}

test "a double-click distance below the log's own isn't tried by default" {
  // The clicks are 200 ms and 10 px apart, so only a smaller distance would part them.
  session =
    Session(read(["0 ask click mail", press(0, 120), "100 ask click mail", press(200, 130)]))
  expect advise(session).recommended == session.log.settings
}

test "a tie goes to the smaller drag distance, even if that's the one that changes" {
  // A drag distance of 3 px makes a drag of the second press, and a delay of 450 ms parts the two.
  expect advice_for(["0 ask click mail", press(0, 120), press(480, 120, slip: 4)]).0 == (3, 500)
}

test "an offer may be 0 or below the log's own, and a last tie goes to the smaller distance" {
  // 9 px would part the two clicks, and 11 px would join the double-click. Each is worth 6 points.
  var events = "0 ask click mail\n{press(0, 120)}\n100 ask click mail\n{press(200, 130)}"
  for time in [5000, 9000] {
    events.add("\n{time} ask double-click bin\n{press(time, 520)}\n{press(time + 200, 531)}")
  }

  session = Session(read([events]))
  (offered, chosen) = each(([11, 9], 9), ([9, 11], 9), ([0, 11], 11), ([0, 10], 0))
  offer = Offer { double_click_distances: offered.map(px => Size(px)) }
  expect advise(session, offer).recommended.double_click_distance == chosen
}

test "guesses can't outvote practice over a double-click distance that's offered" {
  var events = "0 ask double-click bin\n{press(0, 520)}\n{press(200, 525)}\n400 done"
  for time in 10_000..=90_000 by 10_000 {
    events.add("\n{press(time, 120)}\n{press(time + 130, 125)}")
  }

  // A distance of 0 would stop each bounce from spoiling its click.
  session = Session(read([events]))
  own = session.log.settings
  narrow = Settings { ..own, double_click_distance: 0 }
  expect score(outcomes(session, narrow)) > score(outcomes(session, own))
  offer = Offer { delays: [], double_click_distances: [0] }
  expect advise(session, offer) == Advice { recommended: own, harmless: own }
}

// A brief press on a large window or beside it, which moves some part of the log's drag distance.
data Wobble { percent: Percent, held: BriefMillis, is_on_window: Bool, comes_back: Bool }
type Percent = Int where -100 <= it <= 100
type BriefMillis = Int where 0 <= it <= 600
type DragDistance = Int where 0 <= it <= 150

test "a log of clicks that all work calls for no change, whatever it was recorded under" (
  drag_distance: DragDistance,
  wobbles: List<Wobble>,
) {
  var text = "0 target window 0 0 900 900"
  for i, Wobble { percent, held, is_on_window, comes_back } in wobbles {
    time = 5000 * i
    x = if is_on_window { 450 } else { 2000 }
    far = x + drag_distance * percent / 100
    text.add("\n{time} down left {x} 450\n{time} move {far} 450")
    text.add("\n{time + held} up left {if comes_back { x } else { far }} 450")
  }

  session = Session(read([text], Desk { drag_distance }))
  own = session.log.settings
  expect session.attempts.count(attempt => attempt.intention.gesture == :click) == wobbles.size
  expect outcomes(session, own) == List.filled(wobbles.size, Outcome.first_time)
  expect advise(session).recommended == own
}
