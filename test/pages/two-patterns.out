6 officers: the minimum, proved by counting.
If officers came in fractions, it would take 5 2/5.

The roster in use has 6 officers, and leaves 4 days short.
The roster below has 6 officers, with 1 moved and 0 hired.
No roster of that size moves fewer.

Day    On duty now  Need  Short
1 Mon            3     4      1
2 Tue            3     4      1
3 Wed            3     4      1
4 Thu            3     4      1

Pattern  Start  Now  New  Change
P1       1 Mon    2    3      +1
P2       5 Fri    2    1      -1

Pattern  Officers  Days (X is on duty)
P1              5  XXXXX..
P2              1  XXX....

Day    Start P1  Start P2  On duty  Need  Spare
1 Mon         3         0        4     4      0
2 Tue         0         0        4     4      0
3 Wed         1         0        4     4      0
4 Thu         0         0        4     4      0
5 Fri         1         1        6     5      1
6 Sat         0         0        3     3      0
7 Sun         0         0        3     3      0
Total         5         1       28    27      1

A lower bound to check by hand: at least 6 officers
An officer earns a day's weight in points by working it. Days not listed weigh 0.

Day    Need  Weight  Points needed
1 Mon     4       1              4
2 Tue     4       1              4
3 Wed     4       1              4
4 Thu     4       1              4
5 Fri     5       1              5
6 Sat     3       1              3
7 Sun     3       1              3
Total                           27

Whichever way an officer starts, their points come to at most 5.

Pattern  Start  Points  Weighted days worked
P1       1 Mon       5  1-5
P1       2 Tue       5  2-6
P1       3 Wed       5  3-7
P1       4 Thu       5  1, 4-7
P1       5 Fri       5  1-2, 5-7
P1       6 Sat       5  1-3, 6-7
P1       7 Sun       5  1-4, 7
P2       1 Mon       3  1-3
P2       2 Tue       3  2-4
P2       3 Wed       3  3-5
P2       4 Thu       3  4-6
P2       5 Fri       3  5-7
P2       6 Sat       3  1, 6-7
P2       7 Sun       3  1-2, 7

So 5 officers can earn at most 5 x 5 = 25 of the 27 needed.
