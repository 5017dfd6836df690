// A log, with all that's been worked out from it under its own settings.
import ./attempts { Attempt, agrees_with_practice, are_in_order }
import ./cures
import ./desktop { Effect, Settings }
import ./guess { Role }
import ./hand { Hand }
import ./pointer_log { PointerLog }
import ./scoring { Outcome, verdict }

pub type Session {
  pub readonly log: PointerLog,
  pub readonly hand: Hand,
  pub readonly attempts: List<Attempt>,
  pub readonly roles: List<Role>,      // There's one for each press,
  pub readonly effects: List<Effect>,  // and one of these.
}
  // Every press belongs to exactly one attempt.
  claim every i in 0..@log.presses.size { @attempts.count(attempt => attempt.owns(i)) == 1 }
  claim are_in_order(@attempts, @log.presses.size)
  // A press in practice means what was asked.
  claim every attempt in @attempts {
    every i in attempt.start..attempt.end { agrees_with_practice(attempt, @log.presses[i]) }
  }
  // "What happened" is the desktop's replay under the log's own settings.
  claim @effects == desktop.replay(@log.presses, @log.settings)

pub fn Session.new(take log: PointerLog) -> Session {
  claim result.log == old log

  learned = hand.learn(log.presses)
  effects = desktop.replay(log.presses, log.settings)
  guess.Grouping { attempts, roles } = guess.group(log, learned)
  Session { log, hand: learned, attempts, roles, effects }
}

pub fn Session.outcomes(self, settings: Settings) -> List<Outcome> {
  spec replayed = cures.replay(@log, @attempts, settings)

  claim result.size == @attempts.size
  claim every k, attempt in @attempts { result[k] == verdict(attempt, @log.presses, replayed) }

  // "Now" is the verdict on the effects that "What happened" describes.
  claim if settings == @log.settings {
    every k, attempt in @attempts {
      result[k] == verdict(attempt, @log.presses, @effects.map(effect => some(effect)))
    }
  }

  // Once a slip has become a good click, no retry of it can cost him anything.
  claim every k, attempt in @attempts {
    if cures.begins_with_cure(@log, attempt, settings) { result[k] == :first_time }
  }

  proof cures.matches_desktop(@log, @attempts, @log.settings)
  scoring.outcomes(@log, @attempts, settings)
}
