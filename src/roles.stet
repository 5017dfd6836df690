// Guesses the part that each main press plays in its attempt. A new attempt begins at each `first`.
import ./clues { Clues }
import ./presses { could_follow_up, is_bounce }

// The part that a press seems to play in its attempt.
pub type Role =
  | first
  | stray       // It was held along with the button that he meant.
  | bounce      // The finger shook the button down again.
  | second      // It's the second half of a double-click, whether or not that worked.
  | correction  // It follows a near miss.
  | put_back    // It undoes an accidental drag.
  | retry       // It follows a slip, or a double-click that didn't work.

pub fn find(clues: Clues) -> List<Role> {
  claim every i, role in result {
    if role == :put_back { clues.effects.get(i) == :drag }
  }

  var roles = List<Role>(), is_over = false
  for i in 0..clues.presses.size {
    next: Role = if i == 0 { :first } else { role(clues, roles, i, is_over) }
    roles.push(next)
    is_over =
      next != :first and (is_over or (next == :bounce and needs_no_retry(clues, roles, i - 1)))
  }

  roles
}

fn needs_no_retry(clues: Clues, roles: [Role], i: Size) -> Bool {
  press = clues.presses[i]
  is_meant_drag(clues, roles, i)
    or (press.target_id() == clues.aim(i) and match clues.effects[i] {
      :click => roles[i] != :second and not press.slid_off()
      :double_end => true
      else => false
    })
}

// `is_over` says whether the attempt has only gone on because a press that needed no retry bounced.
// However badly the bounce went, he doesn't retry what he never meant.
fn role(clues: Clues, roles: [Role], i: Size, is_over: Bool) -> Role {
  previous = i - 1
  previous_role = roles[previous]
  earlier = clues.presses[previous]
  later = clues.presses[i]
  follows_up = could_follow_up(earlier, later) and clues.aim(previous) == clues.aim(i)
  if follows_up and is_bounce(earlier, later) { return :bounce }
  if puts_back(clues, roles, i) { return :put_back }
  if not follows_up { return :first }
  if clues.effects[previous] == :double_start { return :second }
  if earlier.target_id() != clues.aim(previous) {
    return if is_over { :first } else { :correction }
  }

  if is_over or not clues.meant_to_stay(later) { return :first }
  if previous_role == :put_back { return :retry }
  if clues.effects[previous] == :double_end or not clues.meant_to_stay(earlier) { return :first }
  if previous_role == :second { return :retry }
  if clues.seems_a_pair(earlier, later) { return :second }
  if clues.effects[previous] == :drag or earlier.slid_off() { :retry } else { :first }
}

// Says whether press i returns a target to where an accidental drag took it from.
fn puts_back(clues: Clues, roles: [Role], i: Size) -> Bool {
  if clues.effects[i] != :drag { return false }
  fling = possible_accident(clues, roles, i) else return false
  earlier = clues.presses[fling]
  later = clues.presses[i]
  moved = earlier.from.distance_to(earlier.to)

  // He may take hold of it by a different part, so add up the two movements.
  left_over = max(
    (Int(earlier.to.x) - earlier.from.x + later.to.x - later.from.x).abs(),
    (Int(earlier.to.y) - earlier.from.y + later.to.y - later.from.y).abs(),
  )

  clues.effects[fling] == :drag
    and roles[fling] != :put_back
    and earlier.target is some(flung)
    and clues.aim(fling) == flung.id
    and clues.aim(i) == flung.id
    and not clues.meant_to_stay(later)
    and 2 * left_over < moved
}

// Returns the one press that press i could be undoing. Where he was asked to click, any drag is an
// accident. Elsewhere only a brief one can be, and only if he undoes it at once.
fn possible_accident(clues: Clues, roles: [Role], i: Size) -> Size? {
  later = clues.presses[i]
  if later.task?.intention.gesture is not some(:click | :double_click) {
    earlier = clues.presses[i - 1]
    return if could_follow_up(earlier, later) and clues.hand.is_brief(earlier) {
      i - 1
    } else {
      none
    }
  }

  for k, earlier in reverse clues.presses[..i] {
    if earlier.task != later.task { break }
    is_still_bounce = roles[k] == :bounce and clues.effects[k] != :drag
    if earlier.button == :left and not is_still_bounce { return k }
  }

  none
}

// A drag wasn't what he set out to do if it puts a target back, or the next press puts it back.
pub fn is_meant_drag(clues: Clues, roles: [Role], i: Size) -> Bool {
  not clues.meant_to_stay(clues.presses[i]) and not roles[i..].first_items(2).has(:put_back)
}
