// Guesses which presses go together, and what they were meant to do. It sets the strays aside
// (chords), sees what the other presses were aimed at (aims and clues), gives each a part to play
// (roles), and says what each run of them was for (intentions).
import ./attempts { Attempt }
import ./chords { Chords }
import ./clues { Clues }
import ./desktop
import ./hand { Hand }
import ./intentions
import ./pointer_log { PointerLog }
import ./roles { Role }

pub data Grouping {
  attempts: List<Attempt>,
  roles: List<Role>,  // There's one for each press.
}

// Says whether each press that's taken to put an icon back was a drag under the log's own settings.
pub spec fn put_backs_were_drags(roles: [Role], log: PointerLog) -> Bool {
  every i, press in log.presses {
    if roles.get(i) == :put_back {
      press.button == :left and press.reach > log.settings.drag_distance
    }
  }
}

// The guesses depend on what he saw happen under the log's own settings. They're made once, so no
// other settings can change what he's taken to have meant.
pub fn group(log: PointerLog, hand: Hand) -> Grouping {
  claim result.roles.size == log.presses.size
  claim put_backs_were_drags(result.roles, log)

  Chords { mains, chord_of } = chords.find(log.presses)
  main_presses = mains.map(i => log.presses[i])
  effects = desktop.replay(log.presses, log.settings)
  clues = Clues(main_presses, mains.map(i => effects[i]), hand, log.settings)
  main_roles = roles.find(clues)
  grouped = attempts.group(
    log.presses,
    i => chord_of[i] == chord_of[i - 1] or main_roles[chord_of[i]] != :first,
    (start, end) => intentions.find(clues, main_roles, chord_of[start], chord_of[end - 1] + 1),
  )

  var all_roles = List<Role>.filled(log.presses.size, :stray)
  for chord, i in mains { all_roles[i] = main_roles[chord] }

  Grouping { attempts: grouped, roles: all_roles }
}
