// A log, with all that's been worked out from it under its own settings.
import ./attempts { Attempt }
import ./desktop { Effect, Settings }
import ./guess { Role }
import ./hand { Hand }
import ./pointer_log { PointerLog }
import ./scoring { Outcome }

pub data Session {
  log: PointerLog,
  hand: Hand,
  attempts: List<Attempt>,
  roles: List<Role>,      // There's one for each press,
  effects: List<Effect>,  // and one of these.
}

pub fn Session.new(take log: PointerLog) -> Session {
  learned = hand.learn(log.presses)
  effects = desktop.replay(log.presses, log.settings)
  guess.Grouping { attempts, roles } = guess.group(log, learned)
  Session { log, hand: learned, attempts, roles, effects }
}

pub fn Session.outcomes(self, settings: Settings) -> List<Outcome> {
  scoring.outcomes(@log.presses, @attempts, settings)
}
