24 presses in 13 attempts (5 from practice, 8 guessed).
A guessed click moves up to 12 px in up to 600 ms. A guessed double-click takes up to 930 ms.

Line    Time  Source    Meant                       Now               What happened
  17  0:01.9  practice  click mail                  needs a retry     approached for 500 ms, dragged 7 px, clicked
  24  0:06.9  practice  click photos                doesn't work      dragged 9 px
  28  0:11.0  practice  double-click letter         doesn't work      clicked, clicked after 680 ms
  33  0:16.0  practice  double-click photos         needs a retry     clicked, dragged 6 px, double-clicked
  42  0:23.0  practice  drag letter onto bin        works first time  dragged 598 px
  49  0:40.0  guess     click mail                  needs a retry     dragged 10 px, clicked
  56  0:52.0  guess     double-click photos         doesn't work      missed, clicked, clicked after 700 ms
  64  1:10.0  guess     click next-page             works first time  clicked
  66  1:10.9  guess     click next-page             works first time  clicked
  70  1:25.0  guess     drag volume                 works first time  dragged 8 px
  76  1:40.0  guess     click mail                  needs a retry     dragged 34 px, put it back, clicked
  86  2:00.0  guess     click next-page             doesn't work      double-clicked, bounced
  90  2:10.0  guess     right- or middle-click bin  works first time  right-clicked
