23 officers: the minimum, proved by counting.
If officers came in fractions, it would take 22 1/3.

The roster in use has 0 officers, and leaves 7 days short.
The roster below has 25 officers, with 0 moved and 25 hired.
No roster of that size moves fewer.

Day    On duty now  Need  Short
1 Mon            0    17     17
2 Tue            0    13     13
3 Wed            0    15     15
4 Thu            0    19     19
5 Fri            0    14     14
6 Sat            0    16     16
7 Sun            0    11     11

Pattern  Start  Now  New  Change
P1       1 Mon    0    8      +8
P1       2 Tue    0    2      +2
P1       3 Wed    0    2      +2
P1       4 Thu    0    6      +6
P1       6 Sat    0    6      +6
P1       7 Sun    0    1      +1

Pattern  Officers  Days (X is on duty)
P1             25  XXXXX..

Day    Start P1  On duty  Need  Spare
1 Mon         8       21    17      4
2 Tue         2       17    13      4
3 Wed         2       19    15      4
4 Thu         6       19    19      0
5 Fri         0       18    14      4
6 Sat         6       16    16      0
7 Sun         1       15    11      4
Total        25      125   105     20

A lower bound to check by hand: at least 23 officers
An officer earns a day's weight in points by working it. Days not listed weigh 0.

Day    Need  Weight  Points needed
1 Mon    17       1             17
3 Wed    15       1             15
4 Thu    19       1             19
6 Sat    16       1             16
Total                           67

Whichever way an officer starts, their points come to at most 3.

Pattern  Start  Points  Weighted days worked
P1       1 Mon       3  1, 3-4
P1       2 Tue       3  3-4, 6
P1       3 Wed       3  3-4, 6
P1       4 Thu       3  1, 4, 6
P1       5 Fri       2  1, 6
P1       6 Sat       3  1, 3, 6
P1       7 Sun       3  1, 3-4

So 22 officers can earn at most 22 x 3 = 66 of the 67 needed.
