import ./samples { press, read }
import ./scoring { judged }

test "a press that puts an icon back isn't either half of the double-click that he meant" {
  fling = "0 ask double-click mail\n{press(0, 120, slip: 18)}\n{press(600, 125, slip: -14)}"
  expect judged([fling], drag_distance: 18, delay: 600) == [:failed]
  expect judged([fling, press(1100, 120)], drag_distance: 18) == [:failed]
}

test "a put-back that fails spoils the presses after it, and not those before" {
  fling = "{press(1000, 120, slip: 30)}\n{press(2000, 130, slip: -20, held: 900)}"
  retried = "0 ask click mail\n{fling}\n{press(4000, 120)}"
  expect judged([retried], drag_distance: each(19, 30)) == [:on_retry]
  expect judged([retried], drag_distance: each(20, 29)) == [:failed]
  expect judged(["0 ask click mail", press(0, 120), fling], drag_distance: 20) == [:first_time]
}

test "a put-back that a cure leaves out isn't blocked" {
  session = Session(read([
    press(0, 120, slip: 6),
    press(1000, 120, slip: 12),
    press(2000, 120, slip: -9, held: 900),
  ]))
  expect session.roles == [:first, :retry, :put_back]
  expect blocked_attempts(session, Settings { ..session.log.settings, drag_distance: 10 }) == []
}
