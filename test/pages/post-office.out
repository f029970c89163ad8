23 officers: the minimum, proved by counting.
If officers came in fractions, it would take 22 1/3.

Pattern  Officers  Days (X is on duty)
P1             23  XXXXX..

Day    Start P1  On duty  Need  Spare
1 Mon         7       17    17      0
2 Tue         5       14    13      1
3 Wed         1       15    15      0
4 Thu         8       21    19      2
5 Fri         0       21    14      7
6 Sat         2       16    16      0
7 Sun         0       11    11      0
Total        23      115   105     10

A lower bound to check by hand: at least 23 officers
An officer earns a day's weight in points by working it. Days not listed weigh 0.

Day    Need  Weight  Points needed
1 Mon    17       1             17
3 Wed    15       1             15
4 Thu    19       1             19
6 Sat    16       1             16
Total                           67

Whichever way an officer starts, their points come to at most 3.

Pattern  Start  Points  Weighted days worked
P1       1 Mon       3  1, 3-4
P1       2 Tue       3  3-4, 6
P1       3 Wed       3  3-4, 6
P1       4 Thu       3  1, 4, 6
P1       5 Fri       2  1, 6
P1       6 Sat       3  1, 3, 6
P1       7 Sun       3  1, 3-4

So 22 officers can earn at most 22 x 3 = 66 of the 67 needed.
