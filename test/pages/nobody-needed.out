0 officers: the minimum, proved by counting.
If officers came in fractions, it would take 0.

The roster in use has 2 officers, and leaves 0 days short.
The roster below has 3 officers, with 0 moved and 1 hired.
No roster of that size moves fewer.

Pattern  Start  Now  New  Change
P1       1        0    1      +1

Pattern  Officers  Days (X is on duty)
P1              3  XXXXX..

Day    Start P1  On duty  Need  Spare
1             1        1     0      1
2             2        3     0      3
3             0        3     0      3
4             0        3     0      3
5             0        3     0      3
6             0        2     0      2
7             0        0     0      0
Total         3       15     0     15
