2 officers: the minimum, proved by counting.
If officers came in fractions, it would take 2.

Pattern  Officers  Days (X is on duty)
P1              2  X.XX...

Day    Start P1  On duty  Need  Spare
1             2        2     2      0
2             0        0     0      0
3             0        2     2      0
4             0        2     2      0
5             0        0     0      0
6             0        0     0      0
7             0        0     0      0
Total         2        6     6      0

A lower bound to check by hand: at least 2 officers
An officer earns a day's weight in points by working it. Days not listed weigh 0.

Day    Need  Weight  Points needed
1         2       1              2
Total                            2

Whichever way an officer starts, their points come to at most 1.

Pattern  Start  Points  Weighted days worked
P1       1           1  1
P1       2           0  none
P1       3           0  none
P1       4           0  none
P1       5           1  1
P1       6           1  1
P1       7           0  none

So 1 officer can earn at most 1 x 1 = 1 of the 2 needed.
