# Fewest Officers for Cover

`cover` is a command for duty planners. You tell it how many officers are needed on each day, and which duty patterns are permitted, such as five days on and two off. It prints how many should start a pattern on each day, where the spare cover falls, and a lower bound that a manager can check by hand. It can also mend the roster in use by moving the fewest officers, and place the recruits who are joining it.

## Finding the fewest officers
Build the command, and then give it a pattern after `-p` and a need for each day:

    stet build -o tmp/cover
    tmp/cover -p 5on2off Mon=17 Tue=13 Wed=15 Thu=19 Fri=14 Sat=16 Sun=11

That prints:

    23 officers: the minimum, proved by counting.
    If officers came in fractions, it would take 22 1/3.

    Pattern  Officers  Days (X is on duty)
    P1             23  XXXXX..

    Day    Start P1  On duty  Need  Spare
    1 Mon         7       17    17      0
    2 Tue         5       14    13      1
    3 Wed         1       15    15      0
    4 Thu         8       21    19      2
    5 Fri         0       21    14      7
    6 Sat         2       16    16      0
    7 Sun         0       11    11      0
    Total        23      115   105     10

    A lower bound to check by hand: at least 23 officers
    An officer earns a day's weight in points by working it. Days not listed weigh 0.

    Day    Need  Weight  Points needed
    1 Mon    17       1             17
    3 Wed    15       1             15
    4 Thu    19       1             19
    6 Sat    16       1             16
    Total                           67

    Whichever way an officer starts, their points come to at most 3.

    Pattern  Start  Points  Weighted days worked
    P1       1 Mon       3  1, 3-4
    P1       2 Tue       3  3-4, 6
    P1       3 Wed       3  3-4, 6
    P1       4 Thu       3  1, 4, 6
    P1       5 Fri       2  1, 6
    P1       6 Sat       3  1, 3, 6
    P1       7 Sun       3  1, 3-4

    So 22 officers can earn at most 22 x 3 = 66 of the 67 needed.

A pattern is runs of days, as in `5on2off`, or a picture, as in `XXXXX..`. Repeat `-p` to permit several. A need is a whole number, with or without a name, as in `17` or `Mon=17`. Give whole weeks in order, with 0 for a day that needs nobody.

The search stops after 10 seconds, or after `--time-limit`. The page's first line says how sure the headcount is.

| Command | First line |
|-|-|
| `tmp/cover -p 5on2off -p 4on4off 9 9 9 9 12 14 10` | 15 officers: the minimum, proved by counting. |
| `tmp/cover -p 3on1off1on2off 3 6 5 5 4 5 4` | 9 officers: the minimum, proved by a finished search. |
| `tmp/cover -p X.X... 1 --time-limit 0s` | 4 officers: the best found before time ran out. |

In the last case, the next line states the gap that remains. All three exit with 0. A mistake in the arguments exits with 2, and lost output with 3.

## Mending the roster in use
Give one `--now` for each `-p`, in the same order. It's one argument in quotes, with a count for each day of the pattern, as in the page's Start column.

    tmp/cover -p 5on2off --now "4 3 4 3 4 3 3" Mon=17 Tue=13 Wed=15 Thu=19 Fri=14 Sat=16 Sun=11

The opening paragraph and the counting argument still speak of the fewest officers. The tables of patterns and days show the new roster, and this comes before them:

    The roster in use has 24 officers, and leaves 1 day short.
    The roster below has 24 officers, with 2 moved and 0 hired.
    No roster of that size moves fewer.

    Day    On duty now  Need  Short
    4 Thu           17    19      2

    Pattern  Start  Now  New  Change
    P1       1 Mon    4    5      +1
    P1       4 Thu    3    4      +1
    P1       5 Fri    4    3      -1
    P1       6 Sat    3    2      -1

Nobody is let go, and officers are hired only if the roster in use is smaller than the headcount. If the intake is fixed, add `--hire` with the number of recruits:

    tmp/cover -p 5on2off --now "4 3 4 3 4 3 3" --hire 2 Mon=17 Tue=13 Wed=15 Thu=19 Fri=14 Sat=16 Sun=11

Here the two recruits mend Thursday:

    The roster below has 26 officers, with 0 moved and 2 hired.

## What's proved
These hold for any question once it's been read, and whenever the search is stopped.

- **No day is short,** in any round of the cycle, and officers are whole people. This takes everyone to be at their place in the pattern on day 1, so some begin partway through it. Phasing in a new roster isn't covered.
- **The verdict is true.** The page opens with "the minimum" only if no smaller team covers the needs, whichever permitted patterns and first days its officers have. Otherwise it gives a number that no team can go below, and the gap from there to the headcount. The closing note on the search never rules out a team that could cover.
- **The headcount is never worse than an even roster:** any that covers with one permitted pattern, and the same number on each of its starts.
- **No page is made for neighbouring weekdays that are out of order.** Telling which weekday a name is, if any, is only tested.
- **The warning about drift is given just when its three conditions hold** (see "Needs"), with the right number of needs and of days in the cycle. Needs can still drift without it: five needs against `3on2off` make a cycle of five days and bring no warning, though each round begins on another weekday.
- **The roster's figures are right:** each pattern's picture and officers, and each day's starts, officers on duty, need and spare cover. Without `--now`, the starts add up to the headcount.
- **The counting argument is right.** No team is smaller than its bound. Its table of weights has every weighted day, with the right need, points and total. Each start's points are right, and so are the figures in the "So …" sentence.

These also hold with `--now`.

- **Nobody is let go.** The new roster's size is the number in use plus `--hire`. Without `--hire`, it's the number in use or the headcount, whichever is larger.
- **Nobody is hired who could be struck off.** If a roster hires without `--hire`, taking one officer off any of its starts leaves a day short.
- **Nobody is moved if the roster in use covers every day,** with or without recruits. No start has fewer officers than before.
- **Recruits are called too few only if the new size is below the headcount.** If the message says "it takes at least" some number, no smaller team covers the needs. The hiring that it calls enough would bring the roster up to the headcount.
- **The comparison is true of the two rosters:** their sizes, the numbers short, moved and hired, and the rows of short days and of changes.
- **"No roster of that size moves fewer" is true.** If the page says "moves at least" instead, no covering roster of that size moves fewer than that number.

**Where the proofs stop.** They don't promise that a page is always made. They cover the verdict, the warning and the comparison as the page has them. For the tables, they cover the rosters that are found, and the figures in the cells that are made from a roster. That the right roster goes into the tables, and the tables onto the page, is only tested.

**Some rules are checked on every run,** because the solver isn't trusted. A roster is kept only after a check that it covers every day and, if it's mended, has the right size and hires nobody who could be struck off. Each step of reasoning that raises the bound on the headcount or on the moves is checked too. Those checks are proved, and the rules above rest on them. If one ever failed, the command would stop and print no roster.

## What's only tested
The tests compare small problems with a brute-force model. src/skeptic.tests reworks the figures from the printed page alone, for searches that finish and for those that are stopped along the way. The following rest on tests, and have no proof.

- **The command** reads its arguments correctly, keeps to its limits on size and time, and exits with the right code.
- **The page** is printed with its cells lined up in columns. Its headings, the names of days and patterns, and the total row of the table of days are right. So are the words between the verdict and the warning, the lists of weighted days worked, and the sentence that gives the most points an officer can earn.
- **The cycle** is the shortest one in which the needs and the patterns line up.
- **The answer in fractions** is right. The weights are short, and they're the strongest possible once the equations are solved.
- **The search** closes the gap if it has time. The proofs would allow any roster that covers, with a bound of 0 and all the rest called a gap.
- **Mending** reaches the fewest moves if it has time, and settles ties as described below.
- **A vacancy** that one hire mends never takes more, and hiring fewer gets its share of the time.
- **A roster in use that covers every day** is never refused, and nobody is hired for it unless `--hire` asks.
- **Recruits** are refused only for a size that can't cover, if there's time. If there isn't, those who haven't been placed are spread evenly over the starts.

## Details and limits
### Needs
- **Weekdays go in order.** A weekday is a whole name that's an English weekday, in full or as its first three letters, in any capitals. Where two needs side by side are both weekdays, the second must be the day after the first, or the command exits with 2. Monday follows Sunday, and the last need isn't compared with the first.
- **Every other name is a label for one day,** such as `Tues` or `Mon-Fri`. So `Mon-Fri=10` by itself asks for 10 on every day, weekends too.
- **Needs and patterns repeat** until they line up, so four on and four off against a week makes a cycle of 56 days. An officer who starts late in the cycle is also on duty at its beginning, from the round before.
- **Needs that aren't whole weeks drift.** Against a weekly pattern, five needs or 365 would each fall on every weekday in turn, which can take more officers. So give whole weeks, with 0 for a day that needs nobody. The page's opening paragraph ends with a warning if there's more than one need, their number isn't a multiple of 7, and the cycle is longer than their list. Days' names and the needs' values play no part in that, and the warning changes no figure or exit code.

### Patterns
- **A pattern may have several runs,** as in `"2 on 2 off 3 on 2 off 2 on 3 off"`. It can't hold a comma, since that could join runs or separate patterns.
- **Spaces in a picture that has a dot are never days off.** They only group its days, so `"XXXXX  XXXXX.."` is ten on and two off.

### The roster in use
- **A count** in `--now` is from 0 to 1,000,000,000, and a lone `0` means that nobody works that pattern. So a new station can give `--now 0`, to get the roster with the smallest largest Spare.
- **The counts need their quotes.** Without quotes, `--now 0 6 6 6 6 6 6 6` is a lone 0 followed by seven more needs, and there's no error.
- **The new roster's size** is the number in use or the headcount, whichever is larger, unless `--hire` sets it. The opening paragraph's headcount and gap follow any smaller roster that mending finds.
- **The fewest are moved,** to any start of any permitted pattern. That's the sum of how far each start's count falls. A tie goes to the smallest largest Spare, and then to the most officers on P1's first start, on its second, and so on.

### Recruits
- **`--hire N` is given once,** with `--now`, for all the patterns together. A second one exits with 2. N is a whole number from 0 to 1,000,000,000, and the new roster's size is the number in use plus N. So `--hire 0` is a hiring freeze, and `--now 0 --hire 25` lays out a new station of 25.
- **A recruit may take any start** of any permitted pattern, and doesn't count as moved.
- **Too few recruits are refused,** since no page may leave a day short. The command exits with 2, and says how many officers it takes and how many recruits would be enough. If time runs out before a roster of that size is found or ruled out, the message says so instead.

### Time
- **The time limit covers everything.** With `--now`, the search for the headcount gets half of it at most. Hiring fewer comes before moving fewer, so without `--hire`, if a gap remains and there would be hires, up to another quarter goes on looking for a smaller roster near the one in use. Mending gets whatever is left.
- **If time runs out in mending,** the best roster found is printed, and ties may go unsettled without a word. Unless none can move fewer, the comparison's third line then gives a bound, as in `Time ran out. A roster of that size moves at least 1.` However short the time, a roster in use that covers every day is printed unchanged, apart from any recruits.
- **Most everyday problems take well under a second,** even with a year of needs. A few keep a gap of one, such as a flat, odd need from about 21 up with `4on3off3on1off3on3off4on7off`. Patterns that run for months can keep a gap of a tenth of the headcount or more.
- **A week's needs on one or two everyday patterns are usually mended in under a second,** however many officers there are. If the headcount keeps a gap, its share of the time comes first. A few questions use all the time and keep a gap of a few moves, mostly with two patterns of two weeks or more, or an irregular one.
- **Irregular patterns can use all the time** on placing the recruits. The largest Spare may then not be the smallest, and the page doesn't say so.

## How it works
- src/main.stet and src/request.stet read the arguments. src/plan.stet shares out the time between the search and the mending, and decides how many are hired.
- src/problem.stet lays out the cycle, and defines cover. src/roster.stet defines a roster as the planner sees it, and src/shapes.stet converts that to the solvers' forms and back.
- src/relaxation.stet solves the problem in exact fractions, which also gives each day a weight. src/weighting.stet shortens the weights, and src/counting.stet turns them into a bound.
- src/search.stet branches toward whole people, with rosters from src/draft.stet, src/walk.stet and src/even.stet. It can only rule a case out by showing a counting argument to src/cases.stet, which is proved to lose none. src/team.stet proves that a bound on the solver's rosters holds for any team.
- src/goal.stet defines a mended roster and its moves, and src/formulation.stet writes that as inequalities. src/cutting.stet solves them in whole people, with fractions from src/corner.stet. Its cuts and its bound come from src/inequality.stet, which is proved to lose no roster.
- src/mending.stet keeps the best roster found, of those that src/fitting.stet makes from rough ones.
- src/report.stet puts the page together, from a file for each section in src/report/. src/report/harms.stet states the main proved rules in terms of what the planner entered.

Each module's tests are beside it. The whole command is tested by src/pages.tests, src/refusals.tests, src/drawn.tests and src/timing.tests, with the expected pages in test/pages/. The scripts in test/ run the built program.
