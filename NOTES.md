# Notes

## Rules that must always hold

Outside practice, what he meant, and so what's deliberate, is what's guessed.

1. Every button press belongs to exactly one attempt.
2. What he was asked to do in practice is what he meant, whatever the presses look like.
3. The recommended settings never score worse than the current ones, on all the recorded attempts or
   on the practice alone. They never block a click or double-click that worked in practice.
4. Every deliberate action that the recommended settings would block is listed, whichever setting
   blocks it, and whatever `--rows` says. That includes a recognized put-back that he'd still need.
   It also includes two separately meant clicks that a longer delay or double-click distance would
   join, which `replay` always lists too. But a joined click isn't blocked if another press of its
   attempt still works, even a bounce.
5. A log that can't be understood is refused, and no advice is given from a part of it.
6. A retry that's left out never makes a cured click count as harmed, or anything count as blocked.
7. Replaying the log's own settings helps and harms nothing.
8. No limit is raised on the evidence of one practice value alone.
9. Settings are never said to help an attempt through a press that puts an icon back, or through any
   press after one that would fail to.
10. Neither suggestion has a value that wasn't offered, other than the log's own, and no allowed
    combination of the offered values beats it.
11. Keeping a setting spares an attempt exactly when its row says so.
12. `--rows` never changes which settings are suggested, or any score or count. In each list, the
    rows shown and the number left out add up to the rows that it has without `--rows`.
13. Outside practice, a brief press that worked as a click is never guessed as a drag.

## Other rules

### Reading and replaying

- A distance is the larger of the horizontal and the vertical one.
- A press moves as far as it ever gets from where it went down. So one that passes the drag distance
  is a drag, even if it comes back.
- A click that's released outside its target's outline doesn't work. A double-click may come up
  outside it.
- A third quick click starts afresh. A press of another button keeps two clicks apart.
- The whole log is replayed in order, so a long delay can join clicks from two attempts.
- Presses after the one that works don't count against an attempt. Unless a cure leaves them out,
  they're still replayed, and can make a double-click with the press before or after them.
- A drop counts only on the topmost target there, so not on one that lies inside the destination.
- With a destination, any drag that ends on it counts, even a wobble of an icon that was there
  already.
- In `ask drag NAME` with no destination, a press can be the drag only if it moves more than 3 px,
  and at least half as far as the farthest-moving left press that goes down on NAME in that task. It
  must pass the drag distance too. "What happened" still says what the desktop made of a wobble.
- The settings don't affect the right and middle buttons.
- A button may come up before it has ever gone down, which is ignored, or still be down when the log
  ends, which ends its press. Any other unmatched `down` or `up` refuses the log.
- The last line needs no line end, so a log that's cut inside its last number is read as it stands.
- A press belongs to the task that's open when it goes down, even if it's a bounce or a stray. A
  task with no presses is no attempt.
- An approach begins at the first `move` line after a release, or after more than 300 ms of rest. A
  `move` line ends a rest even if it repeats the position.
- A report's times count from the log's first timed line.

### Cures

- In an attempt at a click, a press that was a drag is cured if it now is no drag, goes down on the
  intended target and comes up inside it, and neither finishes a double-click nor puts an icon back.
  On the background it may come up anywhere, since the background has no outline.
- In an attempt at a double-click, two presses are cured if they now make the double-click that was
  meant, neither puts an icon back, and under the log's own settings one was a drag, or they were
  too slow or too far apart.
- A cure leaves the attempt's later left presses out of that replay. But he can't help a bounce, so
  it leaves nothing out if the attempt's next left press goes down less than 50 ms after the cured
  press, or the second of the two, came up.
- A cured slip can still make a double-click with the next press that remains, if that's a bounce
  or belongs to the next attempt.

### Put-backs

- A put-back that would be no drag doesn't count as a click, or as either half of a double-click.
  It's still replayed, and can spoil a click by joining it.
- It's blocked if he'd also still drag the icon away. No later press of the attempt then works,
  though an earlier one still counts. A later slip or double-click is still cured, so its retries
  are left out.
- A blocked put-back is listed even if a cure leaves it out. That happens when two bounces of the
  accidental drag make a cured double-click, while that drag is still one.

### Advising and reporting

- A shorter delay may be advised just to keep a click apart from its bounce, even if the log has no
  double-click to judge that delay by.
- In choosing the smallest change, 1 px of either distance counts as much as 50 ms.
- `LOW-HIGH` is LOW and every step after it that doesn't pass HIGH, so a delay of `230-350` is 230,
  280 and 330 ms. An offered value may be 0, or below the log's own.
- The log's own value counts toward an option's 100 values only if the option gives it too.
- Both ends of a range have to be values that `replay` accepts, even a HIGH that no step lands on. A
  number may begin with `+`, as for `replay`. `keep` stands alone, and VALUES has no spaces.
- If an option is given twice, the last one counts, in `recommend` as in `replay`.
- A wrong option is reported before the log is read.
- The N of `--rows` is 1 or more, may begin with `+`, and has to fit in a signed 64-bit integer. A
  longer list of attempts shows its first N rows, and then a line such as "And 2 more."
- `replay` shortens the blocked actions and put-backs too. But it shows every blocked action if a
  longer delay or double-click distance is tried, and one that it would leave out would be part of a
  double-click.
- "Change to" names just the settings that change. "To harm nothing, use" names each one that either
  suggestion changes.
- Keeping a setting spares an attempt only if it then loses no points. So one that worked the first
  time isn't spared if it would still need a retry.
- "Clicked after 300 ms" adds "and 7 px away" if that press went down farther than the log's own
  double-click distance from where the left press before it went down.

### Guessing

- Guesses are made once, under the log's own settings.
- A press is meant as a click if it moves at most the slip limit, and either lasts at most the hold
  limit or ends within 3 px of where it began. So is one that lasts at most the hold limit, doesn't
  pass the log's own drag distance and isn't released outside its target's outline, however far it
  moves. Any other left press is meant as a drag.
- Rule 13 is about the press alone. A brief click that's a miss of what he then drags, or whose
  bounce is guessed as a drag, is in an attempt at that drag. Calling the attempt a click would hide
  a drag that's blocked.
- The slip limit is 12 px, the hold limit 600 ms and the double-click pace 900 ms. If practice
  gives at least two values for one of them, it raises that to one and a half times their upper
  quartile (of two values, the smaller). A task at a click or double-click gives at most one value
  for each: its first left press's movement and length, and a double-click's time to the second.
- The slip limit stays below the longest drag that he completed in each task, if that was brief,
  more than 3 px and passed the log's own drag distance. One such drag is enough, and the task's
  shorter drags don't lower it.
- A right or middle press that goes down while another button is held is a stray, and joins the
  attempt of the press before it. So is one that's held when the next left press goes down, and it
  joins that press's attempt. If it was caught during a right- or middle-click, that click becomes a
  stray too, however long ago it ended. None of this happens across the start or end of a task. At
  equal times, the order of the lines decides.
- A left press is never a stray, and the guesses about it pass over any strays.
- Outside practice, a left press can join the one before it only within 2 s of that one's release,
  and if the pointer has stayed within 100 px since any button was released. A right or middle press
  that's no stray is an attempt of its own, even if it's that button's bounce.
- A left press that comes less than 50 ms after a left release on the same target is a bounce. One
  that comes any later is taken to be meant, so it can pass for half of a double-click.
- A click within the slip limit of the target that he presses next is a miss, unless it's on a
  neighboring target. A bounce, or the second half of a double-click, is a miss only if the press
  before it is. No click is a miss if a `target` line for what he goes on to press comes between its
  `down` line and that press's, even one that leaves the target where it was.
- A brief drag is an accident if the next press drags the same target more than halfway back. That
  press is its put-back, unless it's a bounce or is meant as a click, so a quick one within the slip
  limit is a slip. A put-back is never an accident itself.
- In a task at a click or double-click, a put-back is recognized however long he paused, wherever
  the pointer went and however long the accidental drag lasted. Other buttons, and bounces that were
  no drag, don't separate it from that drag.
- If a deliberate drag bounces, or a click or double-click that worked, his next press begins a new
  attempt, unless it makes a double-click with the bounce or puts back what the bounce dragged.
- Two clicks on one target, within the log's own delay and twice the slip limit, are meant as a
  double-click even if they're too far apart for the desktop, and he never double-clicks it.
- Two clicks that are too slow for the desktop are a failed double-click only if they're within his
  pace and twice the slip limit, and on a target that he double-clicks, or is asked to, somewhere in
  the log. Otherwise each was meant.
