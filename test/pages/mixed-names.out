23 officers: the minimum, proved by counting.
If officers came in fractions, it would take 22 1/3.

The roster in use has 24 officers, and leaves 1 day short.
The roster below has 24 officers, with 2 moved and 0 hired.
No roster of that size moves fewer.

Day       On duty now  Need  Short
6 Market           17    19      2

Pattern  Start     Now  New  Change
P1       3 mon       4    5      +1
P1       6 Market    3    4      +1
P1       7 Fri       4    2      -2

Pattern  Officers  Days (X is on duty)
P1             24  XXXXX..

Day         Start P1  On duty  Need  Spare
1 Saturday         3       16    16      0
2 SUN              3       16    11      5
3 mon              5       17    17      0
4 Tues             3       16    13      3
5 Wed              4       18    15      3
6 Market           4       19    19      0
7 Fri              2       18    14      4
Total             24      120   105     15

A lower bound to check by hand: at least 23 officers
An officer earns a day's weight in points by working it. Days not listed weigh 0.

Day         Need  Weight  Points needed
1 Saturday    16       1             16
3 mon         17       1             17
5 Wed         15       1             15
6 Market      19       1             19
Total                                67

Whichever way an officer starts, their points come to at most 3.

Pattern  Start       Points  Weighted days worked
P1       1 Saturday       3  1, 3, 5
P1       2 SUN            3  3, 5-6
P1       3 mon            3  3, 5-6
P1       4 Tues           3  1, 5-6
P1       5 Wed            3  1, 5-6
P1       6 Market         3  1, 3, 6
P1       7 Fri            2  1, 3

So 22 officers can earn at most 22 x 3 = 66 of the 67 needed.
