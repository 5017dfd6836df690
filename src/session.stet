// A log, with all that's been worked out from it under its own settings.
import ./attempts { Attempt, agrees_with_practice, are_in_order }
import ./desktop { Effect }
import ./guess
import ./hand { Hand }
import ./pointer_log { PointerLog }
import ./roles { Role }

pub type Session {
  pub readonly log: PointerLog,
  pub readonly hand: Hand,
  pub readonly attempts: List<Attempt>,
  pub readonly roles: List<Role>,      // There's one for each press,
  pub readonly effects: List<Effect>,  // and one of these.
}
  // Every press belongs to exactly one attempt.
  claim every i in 0..@log.presses.size { @attempts.count(attempt => attempt.owns(i)) == 1 }
  claim are_in_order(@attempts, @log.presses.size)
  claim @roles.size == @log.presses.size
  claim guess.put_backs_were_drags(@roles, @log)
  // A press in practice means what was asked.
  claim every attempt in @attempts {
    every i in attempt.start..attempt.end { agrees_with_practice(attempt, @log.presses[i]) }
  }
  // "What happened" is the desktop's replay under the log's own settings.
  claim @effects == desktop.replay(@log.presses, @log.settings)

pub fn Session.new(take log: PointerLog) -> Session {
  claim result.log == old log

  learned = hand.learn(log)
  effects = desktop.replay(log.presses, log.settings)
  guess.Grouping { attempts, roles } = guess.group(log, learned)
  Session { log, hand: learned, attempts, roles, effects }
}
