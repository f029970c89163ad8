# Fewest Officers for Cover

`cover` takes the officers needed on each day and the permitted duty patterns. It prints how many should start a pattern on each day, where the spare cover falls, and a lower bound that can be checked by hand.

    stet build -o tmp/cover
    tmp/cover -p 5on2off Mon=17 Tue=13 Wed=15 Thu=19 Fri=14 Sat=16 Sun=11

That prints:

    23 officers: the minimum, proved by counting.
    If officers came in fractions, it would take 22 1/3.

    Pattern  Officers  Days (X is on duty)
    P1             23  XXXXX..

    Day    Start P1  On duty  Need  Spare
    1 Mon         7       17    17      0
    2 Tue         5       14    13      1
    3 Wed         1       15    15      0
    4 Thu         8       21    19      2
    5 Fri         0       21    14      7
    6 Sat         2       16    16      0
    7 Sun         0       11    11      0
    Total        23      115   105     10

    A lower bound to check by hand: at least 23 officers
    An officer earns a day's weight in points by working it. Days not listed weigh 0.

    Day    Need  Weight  Points needed
    1 Mon    17       1             17
    3 Wed    15       1             15
    4 Thu    19       1             19
    6 Sat    16       1             16
    Total                           67

    Whichever way an officer starts, their points come to at most 3.

    Pattern  Start  Points  Weighted days worked
    P1       1 Mon       3  1, 3-4
    P1       2 Tue       3  3-4, 6
    P1       3 Wed       3  3-4, 6
    P1       4 Thu       3  1, 4, 6
    P1       5 Fri       2  1, 6
    P1       6 Sat       3  1, 3, 6
    P1       7 Sun       3  1, 3-4

    So 22 officers can earn at most 22 x 3 = 66 of the 67 needed.

## Using it
- **Needs** are whole numbers, one for each day, with or without a name: `17` or `Mon=17`.
- **A pattern** is runs of days, as in `5on2off` or `"2 on 2 off, 3 on 2 off, 2 on 3 off"`, or a picture, as in `XXXXX..`. Repeat `-p` to permit several.
- **Needs and patterns repeat** until they line up, so four on and four off against a week makes a cycle of 56 days. An officer who starts late in the cycle is also on duty at its beginning, from the round before.
- **The search stops** after 10 seconds, or after `--time-limit`.

The first line says how sure the headcount is.

| Command | First line |
|-|-|
| `tmp/cover -p 5on2off -p 4on4off 9 9 9 9 12 14 10` | 15 officers: the minimum, proved by counting. |
| `tmp/cover -p 3on1off1on2off 3 6 5 5 4 5 4` | 9 officers: the minimum, proved by a finished search. |
| `tmp/cover -p X.X... 1 --time-limit 0s` | 4 officers: the best found before time ran out. |

In the last case, the next line states the gap that remains. All three exit with 0. A mistake in the arguments exits with 2, and lost output with 3.

Most everyday problems, even with a year of needs, take well under a second. A few keep a gap of one, such as a flat need of 35 with `4on3off3on1off3on3off4on7off`, and patterns that run for months can keep a wider one.

## What's proved
For any needs and patterns, once they've been read:
- A roster that covers the cycle covers every day from then on, across the wrap.
- Only the permitted patterns are used, and every way to start them is considered.
- The counting argument's totals are right, and no roster with fewer officers than its bound covers the needs.
- If the verdict is "the minimum", no smaller roster covers the needs. If it's a gap, no roster saves more officers than that.

**Checked on every run:** a roster is only kept once it passes a check that whole officers cover every day. The check itself is proved. If a roster ever failed it, the command would stop and print none.

**Only tested:** reading the arguments, printing the report, the answer in fractions, that the weights are the strongest possible, and that the search closes the gap if it has time. The tests compare small problems with a brute-force model, and rework the cover and the bound from the printed page.

## How it works
- src/problem.stet lays out the cycle, and defines cover.
- src/relaxation.stet solves it in exact fractions, which also gives each day a weight. src/weighting.stet shortens the weights, and src/counting.stet turns them into a bound.
- src/search.stet branches toward whole people, with rosters from src/draft.stet and src/walk.stet. It can only rule a case out by showing a counting argument to src/cases.stet, which is proved to lose none.
