14 officers: the minimum, proved by counting.
If officers came in fractions, it would take 14.
Warning: the 5 needs aren't whole weeks, and repeat end to end over a cycle of 35 days. If that isn't meant, give whole weeks, with 0 for a day that needs nobody.

Pattern  Officers  Days (X is on duty)
P1             14  XXXXX..

Day     Start P1  On duty  Need  Spare
1 Mon          2       10    10      0
2 Tue          2       10    10      0
3 Wed          2       10    10      0
4 Thu          2       10    10      0
5 Fri          2       10    10      0
6 Mon          2       10    10      0
7 Tue          2       10    10      0
8 Wed                  10    10      0
9 Thu                  10    10      0
10 Fri                 10    10      0
11 Mon                 10    10      0
12 Tue                 10    10      0
13 Wed                 10    10      0
14 Thu                 10    10      0
15 Fri                 10    10      0
16 Mon                 10    10      0
17 Tue                 10    10      0
18 Wed                 10    10      0
19 Thu                 10    10      0
20 Fri                 10    10      0
21 Mon                 10    10      0
22 Tue                 10    10      0
23 Wed                 10    10      0
24 Thu                 10    10      0
25 Fri                 10    10      0
26 Mon                 10    10      0
27 Tue                 10    10      0
28 Wed                 10    10      0
29 Thu                 10    10      0
30 Fri                 10    10      0
31 Mon                 10    10      0
32 Tue                 10    10      0
33 Wed                 10    10      0
34 Thu                 10    10      0
35 Fri                 10    10      0
Total         14      350   350      0

A lower bound to check by hand: at least 14 officers
An officer earns a day's weight in points by working it. Days not listed weigh 0.

Day    Need  Weight  Points needed
1 Mon    10       1             10
2 Tue    10       1             10
3 Wed    10       1             10
4 Thu    10       1             10
5 Fri    10       1             10
6 Mon    10       1             10
7 Tue    10       1             10
Total                           70

Whichever way an officer starts, their points come to at most 5.

Pattern  Start  Points  Weighted days worked
P1       1 Mon       5  1-5
P1       2 Tue       5  2-6
P1       3 Wed       5  3-7
P1       4 Thu       5  1, 4-7
P1       5 Fri       5  1-2, 5-7
P1       6 Mon       5  1-3, 6-7
P1       7 Tue       5  1-4, 7

So 13 officers can earn at most 13 x 5 = 65 of the 70 needed.
