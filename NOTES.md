# Notes

## Rules that must always hold
1. No roster that's printed leaves a day short, counting the duties that wrap around the end of the cycle.
2. Officers are whole people, and the headcount is the number who start in the smallest roster that was found.
3. The counting argument is true: nobody can cover the needs with fewer officers than it says.
4. A headcount is called the minimum only when no smaller one covers the needs. Otherwise the gap is stated, and the true minimum lies within it. A gap may stay open, so long as it's stated.
5. However short the time, the headcount is never worse than that of starting the same number on every day of one permitted pattern.
6. The page shows the roster and the argument that were found, so these rules hold of what a planner reads. With `--now`, its short days, changes, moved and hired are true of the two rosters.
7. A page warns that the needs drift exactly when there's more than one, their number isn't a multiple of 7, and the cycle is longer than their list. The warning has the right number of needs and of days.
8. No page is printed for neighbouring weekdays that are out of order.
9. With `--now`, nobody is let go. With `--hire N`, a roster that's printed has the number in use plus N, and that size is called too small only when no roster of it covers the needs.
10. Without `--hire`, however short the time, a page that hires has no officer who could be struck off, and a vacancy that one hire mends never takes more.
11. However short the time, a roster in use that covers every day is printed unchanged, apart from any recruits that `--hire` adds, and the headcount is no more than its size.
12. "No roster of that size moves fewer" is printed only when it's true. Otherwise no covering roster of that size moves fewer than the bound that's stated.

## Other rules
Reading the arguments:
- A need is at most 1,000,000,000, so that every headcount fits in 64 bits.
- A cycle is at most 100,000 days, and its days times the patterns' days at most 10,000,000. That takes about a gigabyte, and anything larger is refused with a message.
- A pattern needs a day on duty. Each run on has to be followed by its days off, even `0off`, since a bare `5on` would mean working every day.
- A picture with spaces and no dots is refused, since they may have been meant as days off.
- A comma in a need is refused, since `1,200` could be one day or two.
- A day's name can't look like a list of needs. So it has no `,`, `;`, `|` or `=`, and doesn't begin with a number and a space: `"8 Jan=5"` is refused, since it can't be told from the two days of `"8 Sat=5"`, while `"Jan 8=5"` and `8-Jan=5` are fine.
- A name with a space around it, as in `"Mon =5"`, isn't a weekday.
- The counts in `--now` and the N of `--hire` are digits alone. Any number of spaces may separate the counts, but a tab or a line break is refused, and so is a space around N.
- If `--time-limit` is given twice, the last one counts.
- Of several mistakes, the first of these is reported: a second `--hire`, a comma in a pattern, a count in `--now` that can't be read, a mistake in `--hire`, a need that can't be read, weekdays that are out of order, and any other mistake in a pattern. The needs come late because the shell makes needs of the rest of `-p 5on2off, 4on3off` and of `--now 4, 3, 4`.

Choosing the roster:
- Patterns may be mixed. Each officer keeps to one permitted pattern for good, and counts as one head however many days it works.
- Without `--now`, if two starts work the same days, the officers go to the earlier pattern and day. With it they count separately, even if a pattern is given twice.
- Without `--now`, of several rosters with the same headcount, the first that's found is printed, with no attempt to even out the spare cover. A run that finishes in time always prints the same one. The roster with the same number on every start is tried last, less any officers who can be struck off it.
- If the size that `--hire` gives is in the headcount's gap, mending's time goes first on looking for a roster that small, starting from the one in use. One that's found becomes the headcount.

Running out of time:
- The time limit is looked at between steps, and a first roster is always made and the weights always shortened, so the largest problems overrun it by a few seconds.
- If mending's time runs out early, the bound on the number moved may be 0.
- With `--hire`, a run that's out of time spreads the recruits that it hasn't placed evenly over the starts.

Printing the page:
- A control character in a day's name is shown as U+FFFD, so that it can't break a table.
