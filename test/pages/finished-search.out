9 officers: the minimum, proved by a finished search.
If officers came in fractions, it would take 8.

Pattern  Officers  Days (X is on duty)
P1              9  XXX.X..

Day    Start P1  On duty  Need  Spare
1             2        3     3      0
2             2        6     6      0
3             2        6     5      1
4             1        5     5      0
5             2        7     4      3
6             0        5     5      0
7             0        4     4      0
Total         9       36    32      4

A lower bound to check by hand: at least 8 officers
An officer earns a day's weight in points by working it. Days not listed weigh 0.

Day    Need  Weight  Points needed
1         3       1              3
2         6       1              6
3         5       1              5
4         5       1              5
5         4       1              4
6         5       1              5
7         4       1              4
Total                           32

Whichever way an officer starts, their points come to at most 4.

Pattern  Start  Points  Weighted days worked
P1       1           4  1-3, 5
P1       2           4  2-4, 6
P1       3           4  3-5, 7
P1       4           4  1, 4-6
P1       5           4  2, 5-7
P1       6           4  1, 3, 6-7
P1       7           4  1-2, 4, 7

So 7 officers can earn at most 7 x 4 = 28 of the 32 needed.

A search in whole people went further, and ruled out every roster of up to 8 officers.
