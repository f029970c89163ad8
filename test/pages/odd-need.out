71 officers: the best found before time ran out.
It takes at least 70, so a gap of 1 remains. A longer --time-limit may close it.
If officers came in fractions, it would take 70.

Pattern  Officers  Days (X is on duty)
P1             71  XXXX...XXX.XXX...XXXX.......

Day    Start P1  On duty  Need  Spare
1             4       35    35      0
2             1       35    35      0
3             5       36    35      1
4             4       35    35      0
5             2       35    35      0
6             1       35    35      0
7             1       36    35      1
8             5       35    35      0
9             0       35    35      0
10            5       35    35      0
11            5       36    35      1
12            1       35    35      0
13            1       35    35      0
14            2       35    35      0
15            4       36    35      1
16            0       36    35      1
17            6       35    35      0
18            4       36    35      1
19            1       36    35      1
20            2       36    35      1
21            1       36    35      1
22            3       36    35      1
23            1       36    35      1
24            6       36    35      1
25            2       35    35      0
26            2       36    35      1
27            2       36    35      1
28            0       35    35      0
Total        71      994   980     14

A lower bound to check by hand: at least 70 officers
An officer earns a day's weight in points by working it. Days not listed weigh 0.

Day    Need  Weight  Points needed
5        35       1             35
12       35       1             35
19       35       1             35
26       35       1             35
Total                          140

Whichever way an officer starts, their points come to at most 2.

Pattern  Start  Points  Weighted days worked
P1       1           2  12, 19
P1       2           2  5, 19
P1       3           2  5, 12
P1       4           2  5, 12
P1       5           2  5, 12
P1       6           2  19, 26
P1       7           2  19, 26
P1       8           2  19, 26
P1       9           2  12, 26
P1       10          2  12, 19
P1       11          2  12, 19
P1       12          2  12, 19
P1       13          2  5, 26
P1       14          2  5, 26
P1       15          2  5, 26
P1       16          2  5, 19
P1       17          2  19, 26
P1       18          2  19, 26
P1       19          2  19, 26
P1       20          2  5, 12
P1       21          2  5, 12
P1       22          2  5, 12
P1       23          2  12, 26
P1       24          2  5, 26
P1       25          2  5, 26
P1       26          2  5, 26
P1       27          2  12, 19
P1       28          2  12, 19

So 69 officers can earn at most 69 x 2 = 138 of the 140 needed.
