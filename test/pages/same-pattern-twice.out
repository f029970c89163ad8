23 officers: the minimum, proved by counting.
If officers came in fractions, it would take 22 1/3.

The roster in use has 24 officers, and leaves 1 day short.
The roster below has 24 officers, with 2 moved and 0 hired.
No roster of that size moves fewer.

Day    On duty now  Need  Short
4 Thu           17    19      2

Pattern  Start  Now  New  Change
P1       1 Mon    4    5      +1
P1       4 Thu    3    4      +1
P2       5 Fri    4    2      -2

Pattern  Officers  Days (X is on duty)
P1             15  XXXXX..
P2              9  XXXXX..

Day    Start P1  Start P2  On duty  Need  Spare
1 Mon         5         0       17    17      0
2 Tue         3         0       16    13      3
3 Wed         0         4       18    15      3
4 Thu         4         0       19    19      0
5 Fri         0         2       18    14      4
6 Sat         3         0       16    16      0
7 Sun         0         3       16    11      5
Total        15         9      120   105     15

A lower bound to check by hand: at least 23 officers
An officer earns a day's weight in points by working it. Days not listed weigh 0.

Day    Need  Weight  Points needed
1 Mon    17       1             17
3 Wed    15       1             15
4 Thu    19       1             19
6 Sat    16       1             16
Total                           67

Whichever way an officer starts, their points come to at most 3.
A start that isn't listed works the same days as one that is.

Pattern  Start  Points  Weighted days worked
P1       1 Mon       3  1, 3-4
P1       2 Tue       3  3-4, 6
P1       3 Wed       3  3-4, 6
P1       4 Thu       3  1, 4, 6
P1       5 Fri       2  1, 6
P1       6 Sat       3  1, 3, 6
P1       7 Sun       3  1, 3-4

So 22 officers can earn at most 22 x 3 = 66 of the 67 needed.
