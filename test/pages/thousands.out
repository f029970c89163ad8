22,338 officers: the minimum, proved by counting.
If officers came in fractions, it would take 22,338.

The roster in use has 21,000 officers, and leaves 4 days short.
The roster below has 22,338 officers, with 3,999 moved and 1,338 hired.
No roster of that size moves fewer.

Day  On duty now    Need  Short
1         15,000  17,001  2,001
3         15,000  15,003      3
4         15,000  19,004  4,004
6         15,000  16,006  1,006

Pattern  Start    Now    New  Change
P1       1      3,000  3,332    +332
P1       2      3,000  3,336    +336
P1       3      3,000  2,001    -999
P1       4      3,000  7,335  +4,335
P1       5      3,000      0  -3,000
P1       6      3,000  3,334    +334

Pattern  Officers  Days (X is on duty)
P1         22,338  XXXXX..

Day    Start P1  On duty     Need  Spare
1         3,332   17,001   17,001      0
2         3,336   13,002   13,002      0
3         2,001   15,003   15,003      0
4         7,335   19,004   19,004      0
5             0   16,004   14,005  1,999
6         3,334   16,006   16,006      0
7         3,000   15,670   11,007  4,663
Total    22,338  111,690  105,028  6,662

A lower bound to check by hand: at least 22,338 officers
An officer earns a day's weight in points by working it. Days not listed weigh 0.

Day      Need  Weight  Points needed
1      17,001       1         17,001
3      15,003       1         15,003
4      19,004       1         19,004
6      16,006       1         16,006
Total                         67,014

Whichever way an officer starts, their points come to at most 3.

Pattern  Start  Points  Weighted days worked
P1       1           3  1, 3-4
P1       2           3  3-4, 6
P1       3           3  3-4, 6
P1       4           3  1, 4, 6
P1       5           2  1, 6
P1       6           3  1, 3, 6
P1       7           3  1, 3-4

So 22,337 officers can earn at most 22,337 x 3 = 67,011 of the 67,014 needed.
