16 officers: the minimum, proved by counting.
If officers came in fractions, it would take 15 1/3.

The roster in use has 0 officers, and leaves 7 days short.
The roster below has 16 officers, with 0 moved and 16 hired.
No roster of that size moves fewer.

Day  On duty now  Need  Short
1              0    14     14
2              0    11     11
3              0     6      6
4              0     9      9
5              0     6      6
6              0    12     12
7              0    11     11

Pattern  Start  Now  New  Change
P1       1        0    2      +2
P1       4        0    5      +5
P1       5        0    2      +2
P1       6        0    5      +5
P1       7        0    2      +2

Pattern  Officers  Days (X is on duty)
P1             16  XXXXX..

Day    Start P1  On duty  Need  Spare
1             2       16    14      2
2             0       11    11      0
3             0        9     6      3
4             5        9     9      0
5             2        9     6      3
6             5       12    12      0
7             2       14    11      3
Total        16       80    69     11

A lower bound to check by hand: at least 16 officers
An officer earns a day's weight in points by working it. Days not listed weigh 0.

Day    Need  Weight  Points needed
1        14       1             14
2        11       1             11
4         9       1              9
6        12       1             12
Total                           46

Whichever way an officer starts, their points come to at most 3.

Pattern  Start  Points  Weighted days worked
P1       1           3  1-2, 4
P1       2           3  2, 4, 6
P1       3           2  4, 6
P1       4           3  1, 4, 6
P1       5           3  1-2, 6
P1       6           3  1-2, 6
P1       7           3  1-2, 4

So 15 officers can earn at most 15 x 3 = 45 of the 46 needed.
