2 officers: the minimum, proved by counting.

The roster in use has 2 officers, and leaves 0 days short.
The roster below has 42 officers, with 0 moved and 40 hired.
No roster of that size moves fewer.

Pattern  Start  Now  New  Change
P1       1        1   11     +10
P1       2        0   10     +10
P1       3        1   11     +10
P1       4        0   10     +10

Pattern  Officers  Days (X is on duty)
P1             42  XX..

Day    Start P1  On duty  Need  Spare
1            11       21     1     20
2            10       21     1     20
3            11       21     1     20
4            10       21     1     20
Total        42       84     4     80

A lower bound to check by hand: at least 2 officers
An officer earns a day's weight in points by working it. Days not listed weigh 0.

Day    Need  Weight  Points needed
1         1       1              1
2         1       1              1
3         1       1              1
4         1       1              1
Total                            4

Whichever way an officer starts, their points come to at most 2.

Pattern  Start  Points  Weighted days worked
P1       1           2  1-2
P1       2           2  2-3
P1       3           2  3-4
P1       4           2  1, 4

So 1 officer can earn at most 1 x 2 = 2 of the 4 needed.
