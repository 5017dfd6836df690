24 presses in 13 attempts (5 from practice, 8 guessed).

                       Current    Tried
drag distance             4 px    40 px
double-click delay      500 ms  1000 ms
double-click distance    16 px    16 px
works first time             5        7
needs a retry                4        2
doesn't work                 4        4
score                       23       25

Helps 6 attempts (4 from practice, 2 guessed).
Harms 3 attempts (0 from practice, 3 guessed).

Deliberate actions that would be blocked:
Line    Time  Source  Meant            Now               Spared by keeping   What happened
  64  1:10.0  guess   click next-page  works first time  double-click delay  clicked
  66  1:10.9  guess   click next-page  works first time  double-click delay  clicked
  70  1:25.0  guess   drag volume      works first time  drag distance       dragged 8 px

Still wouldn't work:
Line    Time  Source  Meant            Now           What happened
  86  2:00.0  guess   click next-page  doesn't work  double-clicked, bounced
