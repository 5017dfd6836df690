// How the attempts went under the log's own settings, which a report compares all others with.
import ./desktop { Settings }
import ./log_lines { SettingName }
import ./scoring { Changes, Outcome, outcomes }
import ./session { Session }

// A report makes one of these, so that it works out `now` just once.
pub type Baseline {
  pub readonly session: read Session,
  pub readonly now: List<Outcome>,  // There's one for each attempt.
}
  claim @now == outcomes(@session, @session.log.settings)

pub fn Baseline.new(session: Session) -> Baseline {
  claim identical(result.session, session)

  Baseline { session, now: outcomes(session, session.log.settings) }
}

pub fn Baseline.changes(self, tried: Settings) -> Changes {
  scoring.compare(@now, outcomes(@session, tried))
}

// Returns, for each of the attempts at these positions, the changed settings that would spare it if
// just that one were kept at the log's own value.
pub fn Baseline.spared_by(self, tried: Settings, positions: [Int]) -> List<List<SettingName>> {
  require every position in positions { 0 <= position < @session.attempts.size }

  claim result.size == positions.size
  claim every k, position in positions {
    every name in SettingName.all {
      kept = outcomes(@session, tried.keeping(name, @session.log.settings))
      result[k].has(name)
        == (tried.get(name) != @session.log.settings.get(name)
          and kept[position].points >= @now[position].points)
    }
  }

  own = @session.log.settings
  if_kept = SettingName.all.map(name => outcomes(@session, tried.keeping(name, own)))
  positions.map(position => SettingName.all.filter(name => {
    tried.get(name) != own.get(name)
      and if_kept[Int(name)][position].points >= @now[position].points
  }))
}
