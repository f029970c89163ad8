4 officers: the minimum, proved by counting.
If officers came in fractions, it would take 4.
Warning: the 2 needs aren't whole weeks, and repeat end to end over a cycle of 4 days. If that isn't meant, give whole weeks, with 0 for a day that needs nobody.

The roster in use has 4 officers, and leaves 2 days short.
The roster below has 4 officers, with 1 moved and 0 hired.
No roster of that size moves fewer.

Day  On duty now  Need  Short
1              2     3      1
3              2     3      1

Pattern  Start  Now  New  Change
P1       1        0    1      +1
P1       4        2    1      -1

Pattern  Officers  Days (X is on duty)
P1              4  X.X.

Day    Start P1  On duty  Need  Spare
1             1        3     3      0
2             0        1     1      0
3             2        3     3      0
4             1        1     1      0
Total         4        8     8      0

A lower bound to check by hand: at least 4 officers
An officer earns a day's weight in points by working it. Days not listed weigh 0.

Day    Need  Weight  Points needed
1         3       1              3
2         1       1              1
Total                            4

Whichever way an officer starts, their points come to at most 1.
A start that isn't listed works the same days as one that is.

Pattern  Start  Points  Weighted days worked
P1       1           1  1
P1       2           1  2

So 3 officers can earn at most 3 x 1 = 3 of the 4 needed.
