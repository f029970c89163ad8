4 officers: the best found before time ran out.
It takes at least 3, so a gap of 1 remains. A longer --time-limit may close it.

Pattern  Officers  Days (X is on duty)
P1              4  X.X...

Day    Start P1  On duty  Need  Spare
1             1        1     1      0
2             1        1     1      0
3             1        2     1      1
4             1        2     1      1
5             0        1     1      0
6             0        1     1      0
Total         4        8     6      2

A lower bound to check by hand: at least 3 officers
An officer earns a day's weight in points by working it. Days not listed weigh 0.

Day    Need  Weight  Points needed
1         1       1              1
2         1       1              1
3         1       1              1
4         1       1              1
5         1       1              1
6         1       1              1
Total                            6

Whichever way an officer starts, their points come to at most 2.

Pattern  Start  Points  Weighted days worked
P1       1           2  1, 3
P1       2           2  2, 4
P1       3           2  3, 5
P1       4           2  4, 6
P1       5           2  1, 5
P1       6           2  2, 6

So 2 officers can earn at most 2 x 2 = 4 of the 6 needed.
