4 officers: the minimum, proved by counting.

The roster in use has 9 officers, and leaves 1 day short.
The roster below has 9 officers, with 2 moved and 0 hired.
Time ran out. A roster of that size moves at least 0.

Day  On duty now  Need  Short
2              0     2      2

Pattern  Start  Now  New  Change
P1       1        9    7      -2
P1       2        0    2      +2

Pattern  Officers  Days (X is on duty)
P1              9  X.

Day    Start P1  On duty  Need  Spare
1             7        7     2      5
2             2        2     2      0
Total         9        9     4      5

A lower bound to check by hand: at least 4 officers
An officer earns a day's weight in points by working it. Days not listed weigh 0.

Day    Need  Weight  Points needed
1         2       1              2
2         2       1              2
Total                            4

Whichever way an officer starts, their points come to at most 1.

Pattern  Start  Points  Weighted days worked
P1       1           1  1
P1       2           1  2

So 3 officers can earn at most 3 x 1 = 3 of the 4 needed.
