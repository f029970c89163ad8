700 officers: the minimum, proved by counting.

Pattern  Officers  Days (X is on duty)
P1              0  XXXX...
P2            700  XXXXX..

Day    Start P1  Start P2  On duty   Need  Spare
1             0       100      500    500      0
2             0       100      500    500      0
3             0       100      500    500      0
4             0       100      500    500      0
5             0       100      500    500      0
6             0       100      500    500      0
7             0       100      500    500      0
Total         0       700    3,500  3,500      0

A lower bound to check by hand: at least 700 officers
An officer earns a day's weight in points by working it. Days not listed weigh 0.

Day    Need  Weight  Points needed
1       500       1            500
2       500       1            500
3       500       1            500
4       500       1            500
5       500       1            500
6       500       1            500
7       500       1            500
Total                        3,500

Whichever way an officer starts, their points come to at most 5.

Pattern  Start  Points  Weighted days worked
P1       1           4  1-4
P1       2           4  2-5
P1       3           4  3-6
P1       4           4  4-7
P1       5           4  1, 5-7
P1       6           4  1-2, 6-7
P1       7           4  1-3, 7
P2       1           5  1-5
P2       2           5  2-6
P2       3           5  3-7
P2       4           5  1, 4-7
P2       5           5  1-2, 5-7
P2       6           5  1-3, 6-7
P2       7           5  1-4, 7

So 699 officers can earn at most 699 x 5 = 3,495 of the 3,500 needed.
