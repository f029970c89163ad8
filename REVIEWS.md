# Reviews

## 2027-01-08, at 0540882: no bug found

### What was tried
- About 16,000 small questions with `--now`, with and without `--hire`, against separate brute-force searches. The moves, both tie-breaks and the refusals all agreed. Runs that were cut to 0 s or 1 ms gave true bounds.
- 18,500 larger questions, on regular and irregular patterns with needs of up to 1,000,000,000. The cover, the comparison and the counting bound were reworked from each printed page. None was wrong, and none panicked.
- 3,020 questions without `--hire` gave the same bytes as the build from before that option.
- Up to 8,192 patterns, patterns of up to 3,150 days, and cycles of up to 50,000. With the usual limit, the worst took 12.2 s and 1.1 GB.
- Odd values of `--hire`, `--now` and `-t`, odd names for days, repeated patterns, and a full disk.

### For the owner to decide
Each of these keeps to the rules in NOTES.md, but could hurt a planner. The worst is first. W stands for `17 13 15 19 14 16 11`.

1. **Should `--now` hire officers whom `--hire 0` at once shows aren't needed?** This is a year of five on and two off, with six weeks' leave, and 260 officers:

       P=$(printf '5on2off%.0s' $(seq 45))5on44off
       NOW=$(printf '1 1 0 1 1 1 0 %.0s' $(seq 52))
       cover -p $P --now "$NOW" 170 130 150 190 140 160 110

   After 10 s the page has "317 officers, with 26 moved and 57 hired". With `--hire 0 -t 200ms`, it covers every day with the 260, and 86 moved. The first page does state a gap of 64, but the hiring is meant to be only what cover takes.
2. **Should the page say when the largest Spare may not be the smallest?** With that pattern and those needs, `--now 0` gave 317 officers and a largest Spare of 77 and 79 in two runs. Adding `--hire 317` gave 64 and 67. For a new station that's the whole point of the run, yet the third line is just "No roster of that size moves fewer." README.md names this gap.
3. **Should needs that aren't whole weeks bring a warning even if the cycle is no longer than their list?** `-p 3on2off Mon=9 Tue=3 Wed=3 Thu=3 Fri=3` says that 9 officers are the minimum, with no warning. But the five needs repeat end to end, so Monday's 9 next falls on a Saturday, and the second Monday has 6 on duty. With `0 0` for the weekend, it takes 15. Rule 7 asks for just this, but README.md called it proved that no need moves without a warning, and is now corrected.
4. **Should the page say that everyone has to be at their place in the pattern on day 1?** `-p 5on2off --now 0 --hire 25 W` shows 21 on duty on day 1. If the new station's recruits each first report on their start, that day has 8 of the 17 needed. Likewise, nothing looks at the changeover for an officer who's moved, who may get a longer run on than the pattern has.
5. **Should an unquoted `--now` that begins with 0 be caught?** `-p 4on4off --now 0 6 6 6 6 6 6 6 W` is read as nobody in use and 14 needs. It exits with 0 and hires 38, with no warning. In quotes, it moves 1 and hires nobody. The only signs are "The roster in use has 0 officers" and the needs in the table.
6. **Should a second `--hire` be refused?** `--now` is given for each `-p`, so a planner may do the same with recruits. `-p 5on2off --now "4 3 4 3 4 3 3" --hire 2 -p 4on3off --now 0 --hire 3 W` hires 3, and drops the 2 without a word.
7. **Is a gap in the moves good enough for a very small station?** `-p 2on2off3on2off2on3off3on4off --now "0 1 1 0 0 0 0 1 0 1 0 1 1 1 0 0 0 0 1 1 1" 4 4 4 4 5 5 5` has 10 officers. It uses all of `-t 3m`, and says that 4 are moved and it takes at least 3. Trying every move shows in 0.01 s that 4 is the fewest. Three of 9,000 other small questions were seen to stall like this, and each still printed the best roster.
8. **Should `--now` take the commas that the page prints?** The Start column shows `1,200`, and `--now` refuses that, with a clear message.
