700 officers: the minimum, proved by counting.

The roster in use has 699 officers, and leaves 5 days short.
The roster below has 700 officers, with 0 moved and 1 hired.
No roster of that size moves fewer.

Day  On duty now  Need  Short
1            499   500      1
2            499   500      1
3            499   500      1
4            499   500      1
7            499   500      1

Pattern  Start  Now  New  Change
P1       7       99  100      +1

Pattern  Officers  Days (X is on duty)
P1            700  XXXXX..

Day    Start P1  On duty   Need  Spare
1           100      500    500      0
2           100      500    500      0
3           100      500    500      0
4           100      500    500      0
5           100      500    500      0
6           100      500    500      0
7           100      500    500      0
Total       700    3,500  3,500      0

A lower bound to check by hand: at least 700 officers
An officer earns a day's weight in points by working it. Days not listed weigh 0.

Day    Need  Weight  Points needed
1       500       1            500
2       500       1            500
3       500       1            500
4       500       1            500
5       500       1            500
6       500       1            500
7       500       1            500
Total                        3,500

Whichever way an officer starts, their points come to at most 5.

Pattern  Start  Points  Weighted days worked
P1       1           5  1-5
P1       2           5  2-6
P1       3           5  3-7
P1       4           5  1, 4-7
P1       5           5  1-2, 5-7
P1       6           5  1-3, 6-7
P1       7           5  1-4, 7

So 699 officers can earn at most 699 x 5 = 3,495 of the 3,500 needed.
