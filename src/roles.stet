// Guesses the part that each main press plays in its attempt. A new attempt begins at each `first`.
import ./clues { Clues }
import ./presses { could_follow_up, is_bounce }

// The part that a press seems to play in its attempt.
pub type Role =
  | first
  | stray       // It was held along with the button that he meant.
  | bounce      // The finger shook the button down again.
  | second      // It's the second half of a double-click, whether or not that worked.
  | correction  // It follows a near miss.
  | put_back    // It undoes an accidental drag.
  | retry       // It follows a slip, a put-back, or a double-click that didn't work.

pub fn find(clues: Clues) -> List<Role> {
  claim every i, role in result {
    if role == :put_back { clues.effects.get(i) == :drag }
  }

  // An attempt is over once a press that went as he meant has bounced. However badly the bounce
  // went, he doesn't retry what he never meant.
  var roles = List<Role>(), is_over = false
  for i in 0..clues.presses.size {
    role: Role = if i == 0 { :first } else { role_of(clues, roles, i, is_over) }
    roles.push(role)
    if role == :first {
      is_over = false
    } else if role == :bounce and went_as_meant(clues, roles, i - 1) {
      is_over = true
    }
  }

  roles
}

// Says whether press i was a deliberate drag, or finished a click or double-click on its target.
fn went_as_meant(clues: Clues, roles: [Role], i: Size) -> Bool {
  press = clues.presses[i]
  is_meant_drag(clues, roles, i)
    or (press.target_id() == clues.aim(i) and match clues.effects[i] {
      :click => roles[i] != :second and not press.slid_off()
      :double_end => true
      else => false
    })
}

// `roles` has those of the earlier presses. The first rule that fits decides.
fn role_of(clues: Clues, roles: [Role], i: Size, is_over: Bool) -> Role {
  earlier = clues.presses[i - 1]
  later = clues.presses[i]
  follows_up = could_follow_up(earlier, later) and clues.aim(i - 1) == clues.aim(i)

  // He doesn't mean a bounce, so it's nothing more, even if it drags an icon back.
  if follows_up and is_bounce(earlier, later) { return :bounce }

  // A put-back comes before the test of `follows_up`, since in practice it can be any time later.
  if puts_back(clues, roles, i) { return :put_back }
  if not follows_up { return :first }

  // What the desktop made a double-click of stays whole, even if it missed or began with a bounce.
  if clues.effects[i - 1] == :double_start { return :second }

  // What's left are the ways of trying again, which he has no reason to do once it's over.
  if is_over { return :first }

  // He may correct a miss with any gesture, so this comes before the rules that are for clicks.
  if earlier.target_id() != clues.aim(i - 1) { return :correction }
  role_after_hit(clues, roles, i)
}

// Returns the role of a press that follows up one that hit its target. The first rule that fits
// decides.
fn role_after_hit(clues: Clues, roles: [Role], i: Size) -> Role {
  earlier = clues.presses[i - 1]
  later = clues.presses[i]
  effect = clues.effects[i - 1]

  // Only a click can be a retry or a second click, so a drag is something new.
  if not clues.meant_to_stay(later) { return :first }

  // A put-back is a deliberate drag too, so the next rule would take it for the end of the attempt.
  if roles[i - 1] == :put_back { return :retry }

  // A double-click that worked, or a deliberate drag, leaves nothing to try again.
  if effect == :double_end or not clues.meant_to_stay(earlier) { return :first }

  // So a second click here is one that failed. It has its partner, and can't begin another pair.
  if roles[i - 1] == :second { return :retry }

  // The first click of a double-click may slip, so look for a pair before calling this a retry.
  if clues.seems_a_pair(earlier, later) { return :second }
  if effect == :drag or earlier.slid_off() { :retry } else { :first }
}

// Says whether press i returns a target to where an accidental drag took it from.
fn puts_back(clues: Clues, roles: [Role], i: Size) -> Bool {
  if clues.effects[i] != :drag { return false }
  fling = possible_fling(clues, roles, i) else return false
  earlier = clues.presses[fling]
  later = clues.presses[i]
  moved = earlier.from.distance_to(earlier.to)

  // He may take hold of it by a different part, so add up the two movements.
  left_over = max(
    (Int(earlier.to.x) - earlier.from.x + later.to.x - later.from.x).abs(),
    (Int(earlier.to.y) - earlier.from.y + later.to.y - later.from.y).abs(),
  )

  clues.effects[fling] == :drag
    and roles[fling] != :put_back
    and earlier.target is some(flung)
    and clues.aim(fling) == flung.id
    and clues.aim(i) == flung.id
    and not clues.meant_to_stay(later)
    and 2 * left_over < moved
}

// Returns the one press that press i could be undoing.
fn possible_fling(clues: Clues, roles: [Role], i: Size) -> Size? {
  is_asked_to_click = clues.presses[i].task?.intention.gesture is some(:click | :double_click)
  if is_asked_to_click { last_try_in_task(clues, roles, i) } else { brief_press_before(clues, i) }
}

// Where he was asked to click, any drag is an accident, however long ago it was. So this passes
// over other buttons, and bounces that were no drag.
fn last_try_in_task(clues: Clues, roles: [Role], i: Size) -> Size? {
  for k, earlier in reverse clues.presses[..i] {
    if earlier.task != clues.presses[i].task { break }
    is_still_bounce = roles[k] == :bounce and clues.effects[k] != :drag
    if earlier.button == :left and not is_still_bounce { return k }
  }

  none
}

// Elsewhere only a brief drag can be an accident, and only if he undoes it at once.
fn brief_press_before(clues: Clues, i: Size) -> Size? {
  earlier = clues.presses[i - 1]
  is_undone_at_once = could_follow_up(earlier, clues.presses[i])
  if is_undone_at_once and clues.hand.is_brief(earlier) { i - 1 } else { none }
}

// A drag wasn't what he set out to do if it puts a target back, or the next press puts it back.
pub fn is_meant_drag(clues: Clues, roles: [Role], i: Size) -> Bool {
  not clues.meant_to_stay(clues.presses[i]) and not roles[i..].first_items(2).has(:put_back)
}
