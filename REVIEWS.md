# Reviews

Bugs 1, 2 and 4 and point 7 below have been fixed since. The owner has settled the other findings as
built, and NOTES.md and README.md describe them.

## 2027-01-09, at 1880e7c

Tried, on the built program:

- 2,500 random logs, with overlapping and moving targets, tasks, all three buttons and times near
  the largest. None made it panic, `--rows` changed no count and each list added up, and `replay`
  of the recommended settings gave `recommend`'s counts and lists.
- Odd and extreme values for the options, an option given twice, and a full disk.
- The example cut short at every byte, twice over, through a link, with CRLF, with a byte-order mark
  and with a 50 MB comment, and a report piped back in.
- 100,000 presses (16,000 for `recommend`) in one task, in a task each, with a button stuck down, as
  put-backs, and with a new target for each. The last took 4 s, as README.md warns, and the rest
  2.3 s at most.
- Handwritten logs where two guesses meet, and for the gaps that README.md and NOTES.md name.

### Bug 1: a click is called a miss of a target that didn't exist yet, so its blocking isn't listed

He clicks a page twice, a popup then opens 5 px from the pointer, and he clicks that.

    drag-distance 4
    double-click-delay 500
    double-click-distance 16
    0 target page 0 0 800 600
    0 target mail 900 100 48 48
    1000 ask double-click mail
    2000 down left 920 120
    2100 up left 920 120
    2700 down left 920 120
    2800 up left 920 120
    3000 done
    10000 down left 300 300
    10100 up left 300 300
    10650 down left 300 300
    10750 up left 300 300
    10800 target popup 305 305 80 24
    12000 down left 330 315
    12100 up left 330 315

**Right:** he can't have aimed at a popup that wasn't there, so these are three clicks that work. A
delay of 700 ms would join and block the first two (SPEC.md, rules 4 and 8), and the advice is to
keep the settings. The program says just that if the popup opens at 315 305 instead.

**Seen:** `attempts` has one row for all three: "click popup, needs a retry, missed, missed,
clicked". `recommend` says "Change to a double-click delay of 700 ms" and "Harms 0 attempts", and
lists nothing. If the second click is at 10300 to 10400, so that he double-clicks the page, the row
is "double-click popup, doesn't work", though all that he did worked.

### Bug 2: a practice drag that he never completed turns good clicks into failed drags

Asked for a drag, he loses his grip after 5 px, and the icon never moves. Later he makes three
clicks that wobble by 6 to 8 px, and all of them work.

    drag-distance 10
    double-click-delay 500
    double-click-distance 16
    0 target mail 100 100 48 48
    0 target letter 100 300 48 48
    1000 ask drag letter
    2000 down left 120 320
    2200 up left 125 320
    3000 done
    10000 down left 120 120
    10150 up left 126 120
    20000 down left 120 120
    20150 up left 127 120
    30000 down left 120 120
    30150 up left 128 120

**Right:** by NOTES.md, only a drag "that he completed" lowers the slip limit, and the report itself
says of this task "doesn't work, clicked". So the limit stays 12 px, the three presses are clicks
that work, and the advice is to keep the settings, as it is without the task.

**Seen:** "A guessed click moves up to 4 px", and each click is "drag mail, doesn't work".
`recommend` says "Change to a drag distance of 4 px", "Helps 4 attempts" and "Harms 0 attempts".
That would make all three clicks drag the icon. With `drag-distance 4` and a 4 px press in the task,
it advises 3 px, where without the task it advises 8 px. A test in src/hand.tests expects that 4 px
press to lower the limit, so it disagrees with NOTES.md too.

### Bug 3 (minor): the right button's bounce is counted as an attempt

After the three settings and `0 target mail 0 0 48 48`, the right button is down at 20 20 from 1000
to 1100, and again from 1120 to 1200.

**Right:** one attempt, since NOTES.md says that "a press that comes less than 50 ms after a release
on the same target is a bounce". **Seen:** two attempts, and both work the first time. That adds to
the counts and both scores, but doesn't change the advice.

### For the owner to decide

Each of these looks deliberate. In the first four, the advice would block something that he meant,
yet it says "Harms 0 attempts" and lists nothing. Those logs have settings of 4 px, 500 ms and
16 px, and no practice.

1. **Overshooting and coming back is taken for an accident.** He drags a scrollbar 90 px in 400 ms,
   and a second later 60 px back. That's read as a failed click, and the advice is a drag distance
   of 90 px, which stops both drags. README.md warns only of a *small* quick drag.
2. **One double-click changes how all slow clicks on that target are read.** He clicks "next" twice
   in 450 ms once, and later turns six pages 800 ms apart. The six are read as one failed
   double-click, and the advice is a delay of 800 ms, which joins them in pairs.
3. **Two quick clicks up to 24 px apart are a failed double-click on any target,** even one that he
   never double-clicks. Two keys of a keypad that's logged as one target, 22 px and 450 ms apart,
   give a double-click distance of 24 px. NOTES.md has a rule only for clicks that are too slow.
4. **A small, quick drag is taken for a slip,** as README.md says. Nudging the volume 10 px in
   300 ms gives a drag distance of 10 px.
5. **A log that's cut inside its last number is accepted.** If `up left 120 120` is cut to
   `up left 120 12`, a click becomes a 108 px drag, with no warning about the missing line end.
6. **`--rows` can still leave a report longer than a page** (question 1 in NOTES.md). The blocked
   list was the only one that ran past N in the random logs, in `replay` as well as `recommend`.

## 2027-01-09, a second review, at faae391

The code is the same as in the review above, so its three bugs are still open. I looked elsewhere,
and tried these on the built program:

- Put-backs in and out of practice, on each side of the limits on time, distance and wandering.
- Drags with a destination, a bounce inside a drag or a double-click, and three buttons at once.
- Logs that are recorded under a longer drag distance, as they would be after taking the advice.
- 1,000 random logs with diagonal slips and icons that move. Mirroring one, swapping its axes, or
  moving it to the edge of the coordinates and to today's clock changed no report. With its tasks
  taken out, repeating it changed no advice.
- A 209 MB log of 10 million lines, nearly all moves, which took under a second and 14 MB. A
  recorder that samples a resting pointer, huge settings in the log, and control characters in
  names.

The logs below begin with `drag-distance 4`, `double-click-delay 500`, `double-click-distance 16`,
`0 target mail 100 100 48 48` and `0 target photos 300 100 48 48`.

### Bug 4: a put-back in practice is missed if he takes over 2 s, so the advice blocks it unlisted

Asked to click mail, he flings it 20 px. He takes 2.5 s to react, drags it 14 px back, and clicks
it.

    1000 ask click photos
    2000 down left 320 120
    2200 up left 334 120
    5000 ask click mail
    6000 down left 140 120
    6200 up left 160 120
    6200 target mail 120 100 48 48
    8700 down left 160 120
    9600 up left 146 120
    9600 target mail 106 100 48 48
    10500 down left 130 120
    10600 up left 130 120
    11000 done

**Right:** a drag distance of 20 px, as the program says if 8700 is 8200. At 14 px he'd still fling
mail and couldn't put it back, which blocks that click (rules 4 and 11). By NOTES.md, "a brief drag
is an accident if the next press drags the same target more than halfway back". Its 2 s limit is on
joining an attempt, and these presses are one attempt already, in which he's known to mean a click.

**Seen:** "Change to a drag distance of 14 px" and "Harms 0 attempts", with nothing listed. The row
in `attempts` says "dragged 20 px, dragged 14 px, clicked". Without the last click, it says "Helps 2
attempts", and the second is helped only through the put-back, which rule 11 forbids.

With 8200 for 8700, each of these changes brings back the same advice of 14 px, with nothing listed:

- The put-back is quicker, and comes up at 8800. His own two slips have raised the slip limit to
  21 px, so this isn't confined to small drags.
- The pointer wanders in between: `7000 move 270 120`.
- The fling lasts until 6700, or it bounces, with a press at 160 120 from 6220 to 6250. These two
  are outside the words of NOTES.md, but the task shows that the fling was an accident.

### Bug 5 (minor): a right-click is called a stray of a click that comes 8 s later

He catches the middle button during a right-click, and it stays down.

    1000 down right 120 120
    1050 down middle 120 120
    1100 up right 120 120
    9000 down left 320 120
    9100 up left 320 120
    9200 up middle 320 120

**Right:** two attempts, a right-click on mail and a click on photos. By NOTES.md the right press is
no stray, since it didn't go down while another button was held, and wasn't held at the left press.

**Seen:** one attempt, "click photos, needs a retry, stray right button, stray middle button,
clicked". The right-click is lost from the counts and the score.

### Bug 6 (minor): a rest isn't noticed if the recorder goes on logging the same position

The log has `move 10 10` every 100 ms from 0 to 5000, then `5100 move 120 120`, and a click there
from 5300 to 5400.

**Right:** "approached for 200 ms", since by NOTES.md an approach begins "after more than 300 ms of
rest". It says that if the repeats are left out. **Seen:** "approached for 5300 ms". Only the
wording of "What happened" is affected.

### More for the owner to decide

Each of these follows NOTES.md, an earlier ticket or a test. In the first four, the advice would
make things worse for him, yet it says "Harms 0 attempts" and lists nothing.

7. **Clicks that work are read as failed drags, so the advice is a shorter drag distance.** Under
   `drag-distance 20`, as after taking earlier advice, two 150 ms clicks wobble by 15 and 14 px.
   Both work, and he doesn't press again. Each is "drag mail, doesn't work", and the advice is 13
   px, which makes both drag the icon. Under 4 px, one click that lasts 700 ms and ends 4 px away
   gives 3 px. README.md warns only of the opposite mistake.
8. **One bounce can cut the delay to 200 ms.** He double-clicks, with presses at 1000 to 1200 and
   1450 to 1550, and the first bounces from 1230 to 1260. The icon opens, but that's read as a
   failed click and another click. The advice is 200 ms, under which it wouldn't open. A single
   click with that bounce gives the same advice, with no warning that the log has no double-click to
   judge by.
9. **A quick put-back of up to 12 px is taken for a slip.** Outside practice, he flings mail 20 px,
   and a second later drags it 12 px back in 500 ms. The advice is 12 px, which "helps" by stopping
   just the put-back. If he drags it 13 px back, the advice is 20 px. A test in src/guess.tests
   expects this, but the rule for put-backs in NOTES.md has no such exception.
10. **A wobble is the drag that he was asked for, if the icon already lies on its destination.** In
    `ask drag letter folder`, with letter inside folder's outline, he wobbles 2 px and then drags
    180 px. The advice is a drag distance of 1 px.
11. **A drop on something inside the destination doesn't count.** If letter is dropped on a file
    that lies in folder, `ask drag letter folder` "doesn't work" under any settings.
12. **A wrong guess about the background can't be overruled** as README.md describes.
    `ask click (background)` is refused, so the helper has to make up a target for it.
