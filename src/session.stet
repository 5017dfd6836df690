// A log, with all that's been worked out from it under its own settings.
import ./attempts { Attempt, agrees_with_practice, are_in_order }
import ./cures
import ./desktop { Effect, Settings }
import ./guess { Role }
import ./hand { Hand }
import ./pointer_log { PointerLog }
import ./scoring { Outcome }

pub data Session {
  log: PointerLog,
  hand: Hand,
  attempts: List<Attempt>,
  roles: List<Role>,      // There's one for each press,
  effects: List<Effect>,  // and one of these.
}

pub fn Session.new(take log: PointerLog) -> Session {
  // These repeat the grouping's claims for what the reports are really given.
  claim result.log.presses == (old log).presses
  claim every i in 0..result.log.presses.size {
    result.attempts.count(attempt => attempt.owns(i)) == 1
  }

  claim are_in_order(result.attempts, result.log.presses.size)
  claim every attempt in result.attempts {
    every i in attempt.start..attempt.end { agrees_with_practice(attempt, result.log.presses[i]) }
  }

  learned = hand.learn(log.presses)
  effects = desktop.replay(log.presses, log.settings)
  guess.Grouping { attempts, roles } = guess.group(log, learned)
  Session { log, hand: learned, attempts, roles, effects }
}

pub fn Session.outcomes(self, settings: Settings) -> List<Outcome> {
  // Once a slip has become a good click, no retry of it can cost him anything.
  claim if are_in_order(@attempts, @log.presses.size) {
    every k, attempt in @attempts {
      if cures.begins_with_cure(@log, attempt, settings) { result[k] == :first_time }
    }
  }

  scoring.outcomes(@log, @attempts, settings)
}
