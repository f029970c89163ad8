3 officers: the minimum, proved by counting.
If officers came in fractions, it would take 3.

Pattern  Officers  Days (X is on duty)
P1              3  XX..

Day    Start P1  On duty  Need  Spare
1             1        1     1      0
2             1        2     2      0
3             1        2     2      0
4             0        1     1      0
Total         3        6     6      0

A lower bound to check by hand: at least 3 officers
An officer earns a day's weight in points by working it. Days not listed weigh 0.

Day    Need  Weight  Points needed
1         1       1              1
3         2       1              2
Total                            3

Whichever way an officer starts, their points come to at most 1.

Pattern  Start  Points  Weighted days worked
P1       1           1  1
P1       2           1  3
P1       3           1  3
P1       4           1  1

So 2 officers can earn at most 2 x 1 = 2 of the 3 needed.
