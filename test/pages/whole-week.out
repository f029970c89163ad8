6 officers: the minimum, proved by counting.
If officers came in fractions, it would take 6.

Pattern  Officers  Days (X is on duty)
P1              6  X.

Day    Start P1  On duty  Need  Spare
1             3        3     3      0
2             3        3     3      0
3                      3     3      0
4                      3     3      0
5                      3     3      0
6                      3     0      3
7                      3     0      3
8                      3     3      0
9                      3     3      0
10                     3     3      0
11                     3     3      0
12                     3     3      0
13                     3     0      3
14                     3     0      3
Total         6       42    30     12

A lower bound to check by hand: at least 6 officers
An officer earns a day's weight in points by working it. Days not listed weigh 0.

Day    Need  Weight  Points needed
1         3       1              3
2         3       1              3
Total                            6

Whichever way an officer starts, their points come to at most 1.

Pattern  Start  Points  Weighted days worked
P1       1           1  1
P1       2           1  2

So 5 officers can earn at most 5 x 1 = 5 of the 6 needed.
