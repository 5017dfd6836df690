# Reviews

## 2027-01-09, at 1880e7c

Tried, on the built program:

- 2,500 random logs, with overlapping and moving targets, tasks, all three buttons and times near
  the largest. None made it panic, `--rows` changed no count and each list added up, and `replay`
  of the recommended settings gave `recommend`'s counts and lists.
- Odd and extreme values for the options, an option given twice, and a full disk.
- The example cut short at every byte, twice over, through a link, with CRLF, with a byte-order mark
  and with a 50 MB comment, and a report piped back in.
- 100,000 presses (16,000 for `recommend`) in one task, in a task each, with a button stuck down, as
  put-backs, and with a new target for each. The last took 4 s, as README.md warns, and the rest
  2.3 s at most.
- Handwritten logs where two guesses meet, and for the gaps that README.md and NOTES.md name.

### Bug 1: a click is called a miss of a target that didn't exist yet, so its blocking isn't listed

He clicks a page twice, a popup then opens 5 px from the pointer, and he clicks that.

    drag-distance 4
    double-click-delay 500
    double-click-distance 16
    0 target page 0 0 800 600
    0 target mail 900 100 48 48
    1000 ask double-click mail
    2000 down left 920 120
    2100 up left 920 120
    2700 down left 920 120
    2800 up left 920 120
    3000 done
    10000 down left 300 300
    10100 up left 300 300
    10650 down left 300 300
    10750 up left 300 300
    10800 target popup 305 305 80 24
    12000 down left 330 315
    12100 up left 330 315

**Right:** he can't have aimed at a popup that wasn't there, so these are three clicks that work. A
delay of 700 ms would join and block the first two (SPEC.md, rules 4 and 8), and the advice is to
keep the settings. The program says just that if the popup opens at 315 305 instead.

**Seen:** `attempts` has one row for all three: "click popup, needs a retry, missed, missed,
clicked". `recommend` says "Change to a double-click delay of 700 ms" and "Harms 0 attempts", and
lists nothing. If the second click is at 10300 to 10400, so that he double-clicks the page, the row
is "double-click popup, doesn't work", though all that he did worked.

### Bug 2: a practice drag that he never completed turns good clicks into failed drags

Asked for a drag, he loses his grip after 5 px, and the icon never moves. Later he makes three
clicks that wobble by 6 to 8 px, and all of them work.

    drag-distance 10
    double-click-delay 500
    double-click-distance 16
    0 target mail 100 100 48 48
    0 target letter 100 300 48 48
    1000 ask drag letter
    2000 down left 120 320
    2200 up left 125 320
    3000 done
    10000 down left 120 120
    10150 up left 126 120
    20000 down left 120 120
    20150 up left 127 120
    30000 down left 120 120
    30150 up left 128 120

**Right:** by NOTES.md, only a drag "that he completed" lowers the slip limit, and the report itself
says of this task "doesn't work, clicked". So the limit stays 12 px, the three presses are clicks
that work, and the advice is to keep the settings, as it is without the task.

**Seen:** "A guessed click moves up to 4 px", and each click is "drag mail, doesn't work".
`recommend` says "Change to a drag distance of 4 px", "Helps 4 attempts" and "Harms 0 attempts".
That would make all three clicks drag the icon. With `drag-distance 4` and a 4 px press in the task,
it advises 3 px, where without the task it advises 8 px. A test in src/hand.tests expects that 4 px
press to lower the limit, so it disagrees with NOTES.md too.

### Bug 3 (minor): the right button's bounce is counted as an attempt

After the three settings and `0 target mail 0 0 48 48`, the right button is down at 20 20 from 1000
to 1100, and again from 1120 to 1200.

**Right:** one attempt, since NOTES.md says that "a press that comes less than 50 ms after a release
on the same target is a bounce". **Seen:** two attempts, and both work the first time. That adds to
the counts and both scores, but doesn't change the advice.

### For the owner to decide

Each of these looks deliberate. In the first four, the advice would block something that he meant,
yet it says "Harms 0 attempts" and lists nothing. Those logs have settings of 4 px, 500 ms and
16 px, and no practice.

1. **Overshooting and coming back is taken for an accident.** He drags a scrollbar 90 px in 400 ms,
   and a second later 60 px back. That's read as a failed click, and the advice is a drag distance
   of 90 px, which stops both drags. README.md warns only of a *small* quick drag.
2. **One double-click changes how all slow clicks on that target are read.** He clicks "next" twice
   in 450 ms once, and later turns six pages 800 ms apart. The six are read as one failed
   double-click, and the advice is a delay of 800 ms, which joins them in pairs.
3. **Two quick clicks up to 24 px apart are a failed double-click on any target,** even one that he
   never double-clicks. Two keys of a keypad that's logged as one target, 22 px and 450 ms apart,
   give a double-click distance of 24 px. NOTES.md has a rule only for clicks that are too slow.
4. **A small, quick drag is taken for a slip,** as README.md says. Nudging the volume 10 px in
   300 ms gives a drag distance of 10 px.
5. **A log that's cut inside its last number is accepted.** If `up left 120 120` is cut to
   `up left 120 12`, a click becomes a 108 px drag, with no warning about the missing line end.
6. **`--rows` can still leave a report longer than a page** (question 1 in NOTES.md). The blocked
   list was the only one that ran past N in the random logs, in `replay` as well as `recommend`.
