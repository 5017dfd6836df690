# A short practice, and then a few minutes of ordinary use. Most moves are left out.
drag-distance 4
double-click-delay 500
double-click-distance 16

0 target mail 100 100 48 48
0 target photos 300 100 48 48
0 target letter 100 300 48 48
0 target bin 700 500 48 48
0 target next-page 600 100 90 32
0 target volume 600 300 16 24

# Practice: the helper says what to do.
1000 ask click mail
1400 move 200 180
1650 move 130 130
1900 down left 122 124
1980 move 129 126
2120 up left 128 127
2120 target mail 106 103 48 48
3500 down left 127 125
3680 up left 129 124
6000 ask click photos
6900 down left 320 120
7150 up left 329 116
7150 target photos 309 96 48 48
10000 ask double-click letter
11000 down left 120 322
11180 up left 122 323
11680 down left 125 320
11850 up left 124 322
15000 ask double-click photos
16000 down left 330 118
16150 up left 331 120
16620 down left 334 121
16800 up left 340 124
18200 down left 333 120
18330 up left 334 121
18640 down left 335 119
18790 up left 335 121
22000 ask drag letter bin
23000 down left 124 324
23800 move 420 410
24700 up left 722 520
24700 gone letter
25000 done

# He slips on mail, and tries again.
40000 down left 126 124
40200 up left 136 128
40200 target mail 116 107 48 48
41500 down left 135 128
41650 up left 136 130

# He just misses photos, and then double-clicks it too slowly.
52000 down left 304 118
52150 up left 305 119
53200 down left 325 118
53350 up left 326 120
53900 down left 328 117
54050 up left 327 119

# He turns two pages.
70000 down left 640 115
70160 up left 641 116
70950 down left 642 116
71100 up left 643 114

# He nudges the volume on purpose.
85000 down left 608 312
85600 move 612 313
86300 up left 616 312
86300 target volume 608 300 16 24

# He flings mail, puts it back, and clicks it.
100000 down left 138 130
100250 up left 172 138
100250 target mail 150 115 48 48
101600 down left 172 138
102500 up left 140 131
102500 target mail 118 108 48 48
103600 down left 140 130
103750 up left 141 131

# His finger bounces, and later he opens a menu.
120000 down left 645 118
120090 up left 645 119
120115 down left 646 119
120200 up left 646 118
130000 down right 720 520
130150 up right 724 523
