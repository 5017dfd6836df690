// The facts that the roles and intentions are guessed from.
import ./aims
import ./desktop { Effect, Settings }
import ./hand { Hand }
import ./presses { Intention, Press, is_bounce }
import ./screen { Target, TargetId }

// These are about the main presses alone, so that no stray can come between two of them.
pub type Clues {
  pub readonly presses: [Press],
  pub readonly effects: List<Effect>,  // He saw these, so the strays had their part in them.
  pub readonly hand: Hand,
  pub readonly own: Settings,
  aims: List<Target?>,
  double_clicked: Set<TargetId>,
}

pub fn Clues.new(presses: [Press], take effects: List<Effect>, hand: Hand, own: Settings) -> Clues {
  Clues {
    presses,
    hand,
    own,
    aims: aims.find(presses, effects, hand, own),
    double_clicked: find_double_clicked(presses, own),
    effects,
  }
}

// Returns the targets that he's asked to double-click in practice, or does double-click outside it.
fn find_double_clicked(presses: [Press], own: Settings) -> Set<TargetId> {
  // The effects that he saw won't do here. A stray between two clicks kept them apart then, but
  // they still show that he double-clicks that target. So replay the presses without the strays.
  effects = desktop.replay(presses, own)
  var targets = Set<TargetId>()
  for i, press in presses {
    if press.task is some(task) {
      if task.intention is Intention { gesture: :double_click, target: some(id), .. } {
        targets.add(id)
      }
    } else if effects[i] == :double_start and not is_bounce(press, presses[i + 1]) {
      if press.target_id() is some(id) { targets.add(id) }
    }
  }

  targets
}

pub fn Clues.meant_to_stay(self, press: Press) -> Bool { @hand.meant_to_stay(press, @own) }

pub fn Clues.aim(self, i: Size) -> TargetId? { @aims[i]?.id }

// Two slow clicks might each be meant, as on a "next page" button. Taking them for a double-click
// would hide the harm of a longer delay, so do that only on a target that he does double-click.
pub fn Clues.seems_a_pair(self, earlier: Press, later: Press) -> Bool {
  if earlier.from.distance_to(later.from) > 2 * @hand.slip { return false }
  interval = later.down_at - earlier.down_at
  interval <= @own.double_click_delay
    or (interval <= @hand.pace and later.target_id() is some(id) and @double_clicked.has(id))
}
