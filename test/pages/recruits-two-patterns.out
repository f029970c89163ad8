7 officers: the minimum, proved by counting.
If officers came in fractions, it would take 6 1/3.

The roster in use has 6 officers, and leaves 2 days short.
The roster below has 8 officers, with 0 moved and 2 hired.
No roster of that size moves fewer.

Day    On duty now  Need  Short
6 Sat            3     4      1
7 Sun            2     3      1

Pattern  Start  Now  New  Change
P1       3 Wed    1    2      +1
P2       6 Sat    0    1      +1

Pattern  Officers  Days (X is on duty)
P1              7  XXXXX..
P2              1  XXX....

Day    Start P1  Start P2  On duty  Need  Spare
1 Mon         3         0        5     4      1
2 Tue         1         0        5     4      1
3 Wed         2         0        6     5      1
4 Thu         0         0        6     5      1
5 Fri         1         0        7     6      1
6 Sat         0         1        5     4      1
7 Sun         0         0        4     3      1
Total         7         1       38    31      7

A lower bound to check by hand: at least 7 officers
An officer earns a day's weight in points by working it. Days not listed weigh 0.

Day    Need  Weight  Points needed
1 Mon     4       1              4
3 Wed     5       1              5
5 Fri     6       1              6
6 Sat     4       1              4
Total                           19

Whichever way an officer starts, their points come to at most 3.

Pattern  Start  Points  Weighted days worked
P1       1 Mon       3  1, 3, 5
P1       2 Tue       3  3, 5-6
P1       3 Wed       3  3, 5-6
P1       4 Thu       3  1, 5-6
P1       5 Fri       3  1, 5-6
P1       6 Sat       3  1, 3, 6
P1       7 Sun       2  1, 3
P2       1 Mon       2  1, 3
P2       2 Tue       1  3
P2       3 Wed       2  3, 5
P2       4 Thu       2  5-6
P2       5 Fri       2  5-6
P2       6 Sat       2  1, 6
P2       7 Sun       1  1

So 6 officers can earn at most 6 x 3 = 18 of the 19 needed.
