24 presses in 13 attempts (5 from practice, 8 guessed).

Change to a drag distance of 10 px and a double-click delay of 700 ms.

                       Current  Recommended
drag distance             4 px        10 px
double-click delay      500 ms       700 ms
double-click distance    16 px        16 px
works first time             5            9
needs a retry                4            2
doesn't work                 4            2
score                       23           31

Helps 6 attempts (4 from practice, 2 guessed).
Harms 1 attempt (0 from practice, 1 guessed).

Deliberate actions that would be blocked:
Line    Time  Source  Meant        Now               Spared by keeping  What happened
  70  1:25.0  guess   drag volume  works first time  drag distance      dragged 8 px

Still wouldn't work:
Line    Time  Source  Meant            Now           What happened
  86  2:00.0  guess   click next-page  doesn't work  double-clicked, bounced

To harm nothing, use a drag distance of 7 px and a double-click delay of 700 ms.
That helps 4 attempts (3 from practice, 1 guessed).
