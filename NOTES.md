# Notes

## Open questions about the spec
None.

## Rules that must always hold
1. No day is ever short of officers, counting the duties that wrap around the end of the cycle.
2. Officers are whole people, and the headcount is the number who start.
3. The counting argument is true: nobody can cover the needs with fewer officers than it says.
4. A headcount is called the minimum only when no smaller one covers the needs.
5. Otherwise the gap is stated, and the true minimum lies within it.
6. The page shows the roster and the argument that were found, so these rules hold of what a planner reads.
7. A page warns that the needs drift exactly when there's more than one, their number isn't a multiple of 7, and the cycle is longer than their list. The warning has the right number of needs and of days.
8. With `--now`, the new roster leaves no day short and lets nobody go, and the page's short days, changes, moved and hired are true of the two rosters.
9. "No roster of that size moves fewer" is printed only when it's true. Otherwise no covering roster of that size moves fewer than the bound that's stated.
10. However short the time, a roster in use that covers every day is printed unchanged, apart from any recruits that `--hire` adds, and the headcount is no more than its size. So recruits never cause a move in it.
11. With `--hire N`, a roster that's printed has the number in use plus N. That size is called too small only when no roster of it covers the needs.
12. Without `--hire`, however short the time, a page that hires has no officer who could be struck off, and a vacancy that one hire mends never takes more.
13. No page is printed for neighbouring weekdays that are out of order.
14. However short the time, the headcount is never worse than that of starting the same number on every day of one permitted pattern.

## Other rules
- A need is at most 1,000,000,000, so that every headcount fits in 64 bits.
- A cycle is at most 100,000 days, and its days times the patterns' days at most 10,000,000. That takes about a gigabyte, and anything larger is refused with a message.
- Patterns may be mixed. Each officer keeps to one permitted pattern for good, and counts as one head however many days it works.
- A pattern needs a day on duty. Each run on has to be followed by its days off, even `0off`, since a bare `5on` would mean working every day.
- Spaces in a picture only group its days, as in `"XXXXX.. XXXX..."`. A picture with spaces and no dots is refused, since they may have been meant as days off.
- A comma in a pattern is reported ahead of any other mistake in the needs or the patterns, since the shell makes a need of the second half of `-p 5on2off, 4on3off`.
- Needs are separated by spaces. A comma is refused, since `1,200` could be one day or two.
- A day's name can't look like a list of needs. So it has no `,`, `;`, `|` or `=`, and doesn't begin with a number and a space: `"8 Jan=5"` is refused, since it can't be told from the two days of `"8 Sat=5"`, while `"Jan 8=5"` and `8-Jan=5` are fine.
- Weekdays that are out of order are reported after any need that can't be read. A name with a space around it, as in `"Mon =5"`, isn't a weekday.
- A control character in a day's name is shown as U+FFFD, so that it can't break a table.
- Without `--now`, if two starts work the same days, the officers go to the earlier pattern and day. With it they count separately, even if a pattern is given twice.
- Without `--now`, of several rosters with the same headcount, the first that's found is printed, with no attempt to even out the spare cover. A run that finishes in time always prints the same one. The roster with the same number on every start is tried last, less any officers who can be struck off it.
- With `--now`, the new roster's size is the number in use or the headcount, whichever is larger, unless `--hire` sets it. It moves the fewest, then has the smallest largest Spare, and then has the most officers on the earliest starts.
- Without `--hire`, if the headcount keeps a gap and would mean hiring, the time up to three quarters of the limit goes on looking for a smaller roster, starting from the one in use. The last quarter is kept for the moves.
- Without `--hire`, if mending comes on a smaller roster that hires fewer, its size becomes the headcount, and mending goes on at that size.
- Only spaces separate the counts in `--now`, and there may be any number of them. A tab or a line break is refused.
- A count in `--now` that can't be read is reported ahead of a mistake in the needs, since the shell makes needs of the rest of `--now 4, 3, 4`.
- The N of `--hire` is digits alone, with no spaces around it. A mistake in it is reported ahead of one in the needs. A second `--hire` is reported ahead of both.
- If `--time-limit` is given twice, the last one counts.
- With `--now`, the search for the headcount gets half the time limit at most, and mending gets whatever is left. If that runs out early, the bound on the number moved may be 0.
- If the size that `--hire` gives is in the headcount's gap, mending's time goes first on looking for a roster that small, starting from the one in use. One that's found becomes the headcount. Otherwise the size is refused, with a message that time ran out.
- With `--hire`, a run that's out of time spreads the recruits that it hasn't placed evenly over the starts.
- A gap that stays open is good enough, so long as it's stated.
- The time limit is looked at between steps, and a first roster is always made and the weights always shortened, so the largest problems overrun it by a few seconds.
