// Guesses which presses go together, and what they were meant to do.
import ./attempts { Attempt }
import ./desktop { Effect, Settings }
import ./hand { Hand }
import ./log_lines { Gesture }
import ./pointer_log { PointerLog }
import ./presses { Intention, Press, is_bounce }
import ./screen { Target, TargetId }

// After a longer pause or a wider excursion than these, he's moved on to something else.
const retry_window_ms = 2000
const retry_roam = 100

// The part that a press seems to play in its attempt.
pub type Role =
  | first
  | stray       // It was held along with the button that he meant.
  | bounce      // The finger shook the button down again.
  | second      // It's the second half of a double-click, whether or not that worked.
  | correction  // It follows a near miss.
  | put_back    // It undoes an accidental drag.
  | retry       // It follows a slip, or a double-click that didn't work.

pub data Grouping {
  attempts: List<Attempt>,
  roles: List<Role>,  // There's one for each press.
}

// Says whether each press that's taken to put an icon back was a drag under the log's own settings.
pub spec fn put_backs_were_drags(roles: [Role], log: PointerLog) -> Bool {
  every i, press in log.presses {
    if roles.get(i) == :put_back {
      press.button == :left and press.reach > log.settings.drag_distance
    }
  }
}

// The guesses depend on what he saw happen under the log's own settings. They're made once, so no
// other settings can change what he's taken to have meant.
pub fn group(log: PointerLog, hand: Hand) -> Grouping {
  claim result.roles.size == log.presses.size
  claim put_backs_were_drags(result.roles, log)

  Chords { mains, chord_of } = find_chords(log.presses)
  presses = mains.map(i => log.presses[i])
  replayed = desktop.replay(log.presses, log.settings)
  effects = mains.map(i => replayed[i])
  clues = Clues {
    presses,
    hand,
    settings: log.settings,
    aims: find_aims(presses, effects, hand, log.settings),
    double_clicked: find_double_clicked(presses, log.settings),
    effects,
  }

  main_roles = clues.roles()
  grouped = attempts.group(
    log.presses,
    i => chord_of[i] == chord_of[i - 1] or main_roles[chord_of[i]] != :first,
    (start, end) => clues.intention(main_roles, chord_of[start], chord_of[end - 1] + 1),
  )

  var roles = List<Role>.filled(log.presses.size, :stray)
  for chord, i in mains { roles[i] = main_roles[chord] }

  Grouping { attempts: grouped, roles }
}

// A chord is a run of presses of which he meant only one, its main press. The rest are strays.
data Chords {
  mains: List<Size>,     // This has the position of each chord's main press,
  chord_of: List<Size>,  // and this has the number of each press's chord.
}

// A left press is never a stray, or a button that stayed down would hide all that he did meanwhile.
fn find_chords(presses: [Press]) -> Chords {
  var mains = List<Size>(), chord_of = List<Size>()
  for i, press in presses {
    if not press.overlaps or press.task != presses[i - 1].task {
      mains.push(i)
    } else if press.button == :left {
      if presses[mains[mains.size - 1]].button != :left { _ = mains.pop() }
      mains.push(i)
    }

    chord_of.push(mains.size - 1)
  }

  Chords { mains, chord_of }
}

// These are about the main presses alone, so that no stray can come between two of them.
type Clues {
  presses: [Press],
  hand: Hand,
  settings: Settings,  // These are the log's own.
  effects: List<Effect>,
  aims: List<Target?>,
  double_clicked: Set<TargetId>,
}

// Returns the target that each press seems aimed at.
fn find_aims(presses: [Press], effects: [Effect], hand: Hand, own: Settings) -> List<Target?> {
  var aims = presses.map(press => press.target)

  // Only a later press shows what a miss was aimed at, so this works backward.
  for i in reverse 1..presses.size {
    target = aims[i] else continue
    earlier = presses[i - 1]
    if could_follow_up(earlier, presses[i]) and is_near_miss(earlier, target, hand, own) {
      aims[i - 1] = target
    }
  }

  // He doesn't aim afresh for a bounce, or for the second half of a double-click.
  for i in 1..presses.size {
    earlier = presses[i - 1]
    later = presses[i]
    if could_follow_up(earlier, later)
        and earlier.target_id() == later.target_id()
        and (is_bounce(earlier, later) or effects[i] == :double_end) {
      aims[i] = aims[i - 1]
    }
  }

  aims
}

// A press on a neighboring target isn't a miss, but one on the window behind the target may be. He
// can't have aimed at a target that only appeared, or moved there, after he pressed.
fn is_near_miss(press: Press, target: Target, hand: Hand, own: Settings) -> Bool {
  if target.line > press.line { return false }
  if press.target is some(hit) and not hit.outline.encloses(target.outline) { return false }
  hand.meant_to_stay(press, own) and 0 < target.outline.distance_to(press.from) <= hand.slip
}

// Returns the targets that he's asked to double-click in practice, or does double-click outside it.
fn find_double_clicked(presses: [Press], settings: Settings) -> Set<TargetId> {
  effects = desktop.replay(presses, settings)
  var targets = Set<TargetId>()
  for i, press in presses {
    if press.task is some(task) {
      if task.intention is Intention { gesture: :double_click, target: some(id), .. } {
        targets.add(id)
      }
    } else if effects[i] == :double_start and not is_bounce(press, presses[i + 1]) {
      if press.target_id() is some(id) { targets.add(id) }
    }
  }

  targets
}

fn could_follow_up(earlier: Press, later: Press) -> Bool {
  earlier.button == :left
    and later.button == :left
    and earlier.task == later.task
    and later.down_at - earlier.up_at <= retry_window_ms
    and later.approach.roam <= retry_roam
}

fn Clues.roles(self) -> List<Role> {
  claim every i, role in result {
    if role == :put_back { @effects.get(i) == :drag }
  }

  var roles = List<Role>(), is_over = false
  for i in 0..@presses.size {
    role: Role = if i == 0 { :first } else { @role(roles, i, is_over) }
    roles.push(role)
    is_over = role != :first and (is_over or (role == :bounce and @needs_no_retry(roles, i - 1)))
  }

  roles
}

fn Clues.needs_no_retry(self, roles: [Role], i: Size) -> Bool {
  press = @presses[i]
  @is_meant_drag(roles, i)
    or (press.target_id() == @aim(i) and match @effects[i] {
      :click => roles[i] != :second and not press.slid_off()
      :double_end => true
      else => false
    })
}

// `is_over` says whether the attempt has only gone on because a press that needed no retry bounced.
// However badly the bounce went, he doesn't retry what he never meant.
fn Clues.role(self, roles: [Role], i: Size, is_over: Bool) -> Role {
  previous = i - 1
  previous_role = roles[previous]
  earlier = @presses[previous]
  later = @presses[i]
  follows_up = could_follow_up(earlier, later) and @aim(previous) == @aim(i)
  if follows_up and is_bounce(earlier, later) { return :bounce }
  if @puts_back(roles, i) { return :put_back }
  if not follows_up { return :first }
  if @effects[previous] == :double_start { return :second }
  if earlier.target_id() != @aim(previous) {
    return if is_over { :first } else { :correction }
  }

  if is_over or not @meant_to_stay(later) { return :first }
  if previous_role == :put_back { return :retry }
  if @effects[previous] == :double_end or not @meant_to_stay(earlier) { return :first }
  if previous_role == :second { return :retry }
  if @seems_a_pair(earlier, later) { return :second }
  if @effects[previous] == :drag or earlier.slid_off() { :retry } else { :first }
}

fn Clues.meant_to_stay(self, press: Press) -> Bool { @hand.meant_to_stay(press, @settings) }

fn Clues.aim(self, i: Size) -> TargetId? { @aims[i]?.id }

// Says whether press i returns a target to where an accidental drag took it from.
fn Clues.puts_back(self, roles: [Role], i: Size) -> Bool {
  if @effects[i] != :drag { return false }
  fling = @possible_accident(roles, i) else return false
  earlier = @presses[fling]
  later = @presses[i]
  moved = earlier.from.distance_to(earlier.to)

  // He may take hold of it by a different part, so add up the two movements.
  left_over = max(
    (Int(earlier.to.x) - earlier.from.x + later.to.x - later.from.x).abs(),
    (Int(earlier.to.y) - earlier.from.y + later.to.y - later.from.y).abs(),
  )

  @effects[fling] == :drag
    and roles[fling] != :put_back
    and earlier.target is some(flung)
    and @aim(fling) == flung.id
    and @aim(i) == flung.id
    and not @meant_to_stay(later)
    and 2 * left_over < moved
}

// Returns the one press that press i could be undoing. Where he was asked to click, any drag is an
// accident. Elsewhere only a brief one can be, and only if he undoes it at once.
fn Clues.possible_accident(self, roles: [Role], i: Size) -> Size? {
  later = @presses[i]
  if later.task?.intention.gesture is not some(:click | :double_click) {
    earlier = @presses[i - 1]
    return if could_follow_up(earlier, later) and @hand.is_brief(earlier) { i - 1 } else { none }
  }

  for k, earlier in reverse @presses[..i] {
    if earlier.task != later.task { break }
    is_still_bounce = roles[k] == :bounce and @effects[k] != :drag
    if earlier.button == :left and not is_still_bounce { return k }
  }

  none
}

// Two slow clicks might each be meant, as on a "next page" button. Taking them for a double-click
// would hide the harm of a longer delay, so do that only on a target that he does double-click.
fn Clues.seems_a_pair(self, earlier: Press, later: Press) -> Bool {
  if earlier.from.distance_to(later.from) > 2 * @hand.slip { return false }
  interval = later.down_at - earlier.down_at
  interval <= @settings.double_click_delay
    or (interval <= @hand.pace and later.target_id() is some(id) and @double_clicked.has(id))
}

fn Clues.intention(self, roles: [Role], start: Size, end: Size) -> Intention {
  Intention { gesture: @gesture(roles, start, end), target: @aim(start) }
}

// Says whether a press was brief, and the desktop made a click of it where it went down.
spec fn Clues.was_brief_click(self, press: Press) -> Bool {
  press.up_at <= press.down_at + @hand.hold
    and desktop.is_still(press, @settings)
    and not press.slid_off()
}

fn Clues.gesture(self, roles: [Role], start: Size, end: Size) -> Gesture {
  require end <= @presses.size

  // Brief presses that worked as clicks are never taken for a drag, however far they moved.
  claim if result == :drag {
    any i in start..end { not @was_brief_click(@presses[i]) }
  }

  if @presses[start].button != :left { return :other_button }
  for i in start..end {
    if @is_meant_drag(roles, i) { return :drag }
  }

  if roles[start..end].has(:second) { :double_click } else { :click }
}

// A drag wasn't what he set out to do if it puts a target back, or the next press puts it back.
fn Clues.is_meant_drag(self, roles: [Role], i: Size) -> Bool {
  not @meant_to_stay(@presses[i]) and not roles[i..].first_items(2).has(:put_back)
}
