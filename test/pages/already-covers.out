5 officers: the minimum, proved by counting.

The roster in use has 5 officers, and leaves 0 days short.
The roster below has 5 officers, with 0 moved and 0 hired.
No roster of that size moves fewer.

Pattern  Officers  Days (X is on duty)
P1              5  XXXXX..

Day    Start P1  On duty  Need  Spare
1             1        4     4      0
2             1        3     3      0
3             0        3     2      1
4             2        5     5      0
5             0        4     1      3
6             0        3     3      0
7             1        3     1      2
Total         5       25    19      6

A lower bound to check by hand: at least 5 officers
An officer earns a day's weight in points by working it. Days not listed weigh 0.

Day    Need  Weight  Points needed
4         5       1              5
Total                            5

Whichever way an officer starts, their points come to at most 1.

Pattern  Start  Points  Weighted days worked
P1       1           1  4
P1       2           1  4
P1       3           1  4
P1       4           1  4
P1       5           0  none
P1       6           0  none
P1       7           1  4

So 4 officers can earn at most 4 x 1 = 4 of the 5 needed.
