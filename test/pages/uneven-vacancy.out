700 officers: the minimum, proved by counting.

The roster in use has 699 officers, and leaves 5 days short.
The roster below has 700 officers, with 0 moved and 1 hired.
No roster of that size moves fewer.

Day  On duty now  Need  Short
1            500   501      1
4            500   501      1
5            499   500      1
6            497   498      1
7            497   498      1

Pattern  Start  Now  New  Change
P1       4       99  100      +1

Pattern  Officers  Days (X is on duty)
P1            700  XXXXX..

Day    Start P1  On duty   Need  Spare
1           104      501    501      0
2            98      499    499      0
3           101      503    503      0
4           100      501    501      0
5            97      500    500      0
6           102      498    498      0
7            98      498    498      0
Total       700    3,500  3,500      0

A lower bound to check by hand: at least 700 officers
An officer earns a day's weight in points by working it. Days not listed weigh 0.

Day    Need  Weight  Points needed
1       501       1            501
2       499       1            499
3       503       1            503
4       501       1            501
5       500       1            500
6       498       1            498
7       498       1            498
Total                        3,500

Whichever way an officer starts, their points come to at most 5.

Pattern  Start  Points  Weighted days worked
P1       1           5  1-5
P1       2           5  2-6
P1       3           5  3-7
P1       4           5  1, 4-7
P1       5           5  1-2, 5-7
P1       6           5  1-3, 6-7
P1       7           5  1-4, 7

So 699 officers can earn at most 699 x 5 = 3,495 of the 3,500 needed.
