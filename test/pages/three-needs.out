2 officers: the minimum, proved by counting.
Warning: the 3 needs aren't whole weeks, and repeat end to end over a cycle of 6 days. If that isn't meant, give whole weeks, with 0 for a day that needs nobody.

Pattern  Officers  Days (X is on duty)
P1              2  X.

Day    Start P1  On duty  Need  Spare
1             1        1     1      0
2             1        1     0      1
3                      1     0      1
4                      1     1      0
5                      1     0      1
6                      1     0      1
Total         2        6     2      4

A lower bound to check by hand: at least 2 officers
An officer earns a day's weight in points by working it. Days not listed weigh 0.

Day    Need  Weight  Points needed
1         1       1              1
4         1       1              1
Total                            2

Whichever way an officer starts, their points come to at most 1.

Pattern  Start  Points  Weighted days worked
P1       1           1  1
P1       2           1  4

So 1 officer can earn at most 1 x 1 = 1 of the 2 needed.
