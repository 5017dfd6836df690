// A log, with all that's been worked out from it under its own settings.
import ./attempts { Attempt, agrees_with_practice, are_in_order }
import ./cure_rules
import ./cures
import ./desktop { Effect, Settings, is_still, would_join }
import ./guess { Role }
import ./hand { Hand }
import ./log_lines { SettingName }
import ./pointer_log { PointerLog }
import ./put_backs
import ./scoring { outcomes }

pub type Session {
  pub readonly log: PointerLog,
  pub readonly hand: Hand,
  pub readonly attempts: List<Attempt>,
  pub readonly roles: List<Role>,      // There's one for each press,
  pub readonly effects: List<Effect>,  // and one of these.
}
  // Every press belongs to exactly one attempt.
  claim every i in 0..@log.presses.size { @attempts.count(attempt => attempt.owns(i)) == 1 }
  claim are_in_order(@attempts, @log.presses.size)
  claim @roles.size == @log.presses.size
  claim guess.put_backs_were_drags(@roles, @log)
  // A press in practice means what was asked.
  claim every attempt in @attempts {
    every i in attempt.start..attempt.end { agrees_with_practice(attempt, @log.presses[i]) }
  }
  // "What happened" is the desktop's replay under the log's own settings.
  claim @effects == desktop.replay(@log.presses, @log.settings)

pub fn Session.new(take log: PointerLog) -> Session {
  claim result.log == old log

  learned = hand.learn(log)
  effects = desktop.replay(log.presses, log.settings)
  guess.Grouping { attempts, roles } = guess.group(log, learned)
  Session { log, hand: learned, attempts, roles, effects }
}

// Says whether this attempt has a press that would be half of a double-click.
pub spec fn Session.has_double_click(self, position: Int, settings: Settings) -> Bool {
  replayed = cures.replay(self, settings)
  @attempts.get(position) is some(attempt)
    and any i in attempt.start..attempt.end { replayed[i] is some(:double_start | :double_end) }
}

// Says whether any attempt at these positions has such a press.
pub fn Session.would_double_click(self, settings: Settings, positions: [Int]) -> Bool {
  claim result == positions.any(position => @has_double_click(position, settings))

  replayed = cures.replay(self, settings)
  positions.any(position => {
    attempt = @attempts[position]
    replayed[attempt.start..attempt.end].any(effect => effect is some(:double_start | :double_end))
  })
}

// Returns, for each of the attempts at these positions, the changed settings that would spare it if
// just that one were kept at the log's own value.
pub fn Session.spared_by(self, settings: Settings, positions: [Int]) -> List<List<SettingName>> {
  require every position in positions { 0 <= position < @attempts.size }

  claim result.size == positions.size
  claim every k, position in positions {
    every name in SettingName.all {
      kept = outcomes(self, settings.keeping(name, @log.settings))
      result[k].has(name)
        == (settings.get(name) != @log.settings.get(name)
          and kept[position].points >= outcomes(self, @log.settings)[position].points)
    }
  }

  now = outcomes(self, @log.settings)
  if_kept = SettingName.all.map(name => outcomes(self, settings.keeping(name, @log.settings)))
  positions.map(position => SettingName.all.filter(name => {
    settings.get(name) != @log.settings.get(name)
      and if_kept[Int(name)][position].points >= now[position].points
  }))
}

// Says whether the attempt is at a click, and no press of it but press i could be that click.
pub spec fn Session.rests_on(self, attempt: Attempt, i: Int, settings: Settings) -> Bool {
  attempt.intention.gesture == :click and every j, other in @log.presses {
    if attempt.owns(j) and j != i {
      not is_still(other, settings)
        or other.target?.id != attempt.intention.target
        or other.slid_off()
    }
  }
}

// Two separately meant clicks both fail if the settings would join them. The second escapes only
// where the first has already finished a double-click, since a third click starts afresh.
pub proof fn joined_clicks_fail(session: Session, k: Size, settings: Settings) {
  require k + 1 < session.attempts.size

  spec i = session.attempts[k + 1].start

  require session.rests_on(session.attempts[k], i - 1, settings)
  require would_join(session.log.presses[i - 1], session.log.presses[i], settings)

  claim outcomes(session, settings)[k] == :failed
  claim if cures.replay(session, settings)[i - 1] != :double_end {
    second = outcomes(session, settings)[k + 1]
    second == :failed
      or (second == :on_retry and not session.rests_on(session.attempts[k + 1], i, settings))
  }
}

// A click that's cured at any of its presses works, whatever he pressed after that, unless the
// cured press could join one from a later attempt, or he'd have failed to put an icon back before
// it.
pub proof fn cured_click_works(session: Session, k: Size, i: Size, settings: Settings) {
  require k < session.attempts.size

  spec attempt = session.attempts[k]
  spec presses = session.log.presses

  require attempt.owns(i), cure_rules.is_cured_slip(session, attempt, i, settings)
  require not cure_rules.bounces(session, attempt, i)
  require every later in presses[attempt.end..] { not would_join(presses[i], later, settings) }

  spec replayed = cures.replay(session, settings)
  spec is_cured = replayed[i] is some(effect) and effect != :double_end
  spec is_stuck = put_backs.is_stuck(session, attempt, i, settings, replayed)

  claim if is_cured and not is_stuck { outcomes(session, settings)[k] != :failed }

  // Its retries are left out, so no press remains for it to join.
  prove every j in i + 1..attempt.end {
    if is_cured and presses[j].button == :left { replayed[j] is none }
  }

  prove every j in i + 1..presses.size {
    if replayed[i] == :double_start { replayed[j] is none }
  }

  prove if is_cured { replayed[i] == :click }
}

// A cured double-click works, whatever he pressed after it, unless he'd have failed to put an icon
// back before it.
pub proof fn cured_double_click_works(session: Session, k: Size, i: Size, settings: Settings) {
  require k < session.attempts.size

  spec attempt = session.attempts[k]
  spec replayed = cures.replay(session, settings)

  require cure_rules.ends_failed_pair(session, attempt, i)
  require not cure_rules.bounces(session, attempt, i)

  spec is_stuck = put_backs.is_stuck(session, attempt, i, settings, replayed)

  claim if replayed[i] == :double_end and not is_stuck { outcomes(session, settings)[k] != :failed }
}
