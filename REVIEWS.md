# Reviews

## 2027-01-08, at 0540882: no bug found

### What was tried
- About 16,000 small questions with `--now`, with and without `--hire`, against separate brute-force searches. The moves, both tie-breaks and the refusals all agreed. Runs that were cut to 0 s or 1 ms gave true bounds.
- 18,500 larger questions, on regular and irregular patterns with needs of up to 1,000,000,000. The cover, the comparison and the counting bound were reworked from each printed page. None was wrong, and none panicked.
- 3,020 questions without `--hire` gave the same bytes as the build from before that option.
- Up to 8,192 patterns, patterns of up to 3,150 days, and cycles of up to 50,000. With the usual limit, the worst took 12.2 s and 1.1 GB.
- Odd values of `--hire`, `--now` and `-t`, odd names for days, repeated patterns, and a full disk.

### For the owner to decide
Each of these keeps to the rules in NOTES.md, but could hurt a planner. The worst is first. W stands for `17 13 15 19 14 16 11`.

1. **Should `--now` hire officers whom `--hire 0` at once shows aren't needed?** This is a year of five on and two off, with six weeks' leave, and 260 officers:

       P=$(printf '5on2off%.0s' $(seq 45))5on44off
       NOW=$(printf '1 1 0 1 1 1 0 %.0s' $(seq 52))
       cover -p $P --now "$NOW" 170 130 150 190 140 160 110

   After 10 s the page has "317 officers, with 26 moved and 57 hired". With `--hire 0 -t 200ms`, it covers every day with the 260, and 86 moved. The first page does state a gap of 64, but the hiring is meant to be only what cover takes.
2. **Should the page say when the largest Spare may not be the smallest?** With that pattern and those needs, `--now 0` gave 317 officers and a largest Spare of 77 and 79 in two runs. Adding `--hire 317` gave 64 and 67. For a new station that's the whole point of the run, yet the third line is just "No roster of that size moves fewer." README.md names this gap.
3. **Should needs that aren't whole weeks bring a warning even if the cycle is no longer than their list?** `-p 3on2off Mon=9 Tue=3 Wed=3 Thu=3 Fri=3` says that 9 officers are the minimum, with no warning. But the five needs repeat end to end, so Monday's 9 next falls on a Saturday, and the second Monday has 6 on duty. With `0 0` for the weekend, it takes 15. Rule 7 asks for just this, but README.md called it proved that no need moves without a warning, and is now corrected.
4. **Should the page say that everyone has to be at their place in the pattern on day 1?** `-p 5on2off --now 0 --hire 25 W` shows 21 on duty on day 1. If the new station's recruits each first report on their start, that day has 8 of the 17 needed. Likewise, nothing looks at the changeover for an officer who's moved, who may get a longer run on than the pattern has.
5. **Should an unquoted `--now` that begins with 0 be caught?** `-p 4on4off --now 0 6 6 6 6 6 6 6 W` is read as nobody in use and 14 needs. It exits with 0 and hires 38, with no warning. In quotes, it moves 1 and hires nobody. The only signs are "The roster in use has 0 officers" and the needs in the table.
6. **Should a second `--hire` be refused?** `--now` is given for each `-p`, so a planner may do the same with recruits. `-p 5on2off --now "4 3 4 3 4 3 3" --hire 2 -p 4on3off --now 0 --hire 3 W` hires 3, and drops the 2 without a word.
7. **Is a gap in the moves good enough for a very small station?** `-p 2on2off3on2off2on3off3on4off --now "0 1 1 0 0 0 0 1 0 1 0 1 1 1 0 0 0 0 1 1 1" 4 4 4 4 5 5 5` has 10 officers. It uses all of `-t 3m`, and says that 4 are moved and it takes at least 3. Trying every move shows in 0.01 s that 4 is the fewest. Three of 9,000 other small questions were seen to stall like this, and each still printed the best roster.
8. **Should `--now` take the commas that the page prints?** The Start column shows `1,200`, and `--now` refuses that, with a clear message.

## 2027-01-08, second review, at 3f70f54: one bug

### Bug: `--now` fills one vacancy by hiring 183 officers, and its own page shows that 182 aren't needed
**Input.** This is a year of five on and two off, with six weeks' leave. One officer on each of its 364 starts gives exactly 230 on duty every day. The officer on the last start has left.

    P=$(printf '5on2off%.0s' $(seq 45))5on44off
    NOW="$(printf '1 %.0s' $(seq 363))0"
    cover -p $P --now "$NOW" 230

**The right answer** is 364 officers, with 0 moved and 1 hired, on start 364. That covers every day, and the page's own counting argument says that it takes at least 364. Adding `--hire 1 -t 0s` prints it at once, as "the minimum, proved by counting".

**What it did.** After 10 s it exits with 0, and prints this, less the table of short days. With `-t 3m`, it takes three minutes and still hires 183.

    546 officers: the best found before time ran out.
    It takes at least 364, so a gap of 182 remains. A longer --time-limit may close it.

    The roster in use has 363 officers, and leaves 230 days short.
    The roster below has 546 officers, with 0 moved and 183 hired.
    No roster of that size moves fewer.

    Pattern  Start  Now  New  Change
    P1       1        1  183    +182
    P1       364      0    1      +1

**Why it counts.** The gap is stated, and the size keeps to the letter of NOTES.md. But this goes beyond question 1 above, since it isn't a better roster that time was too short to find. The page has the one hire that mends every day, and then adds 182 on start 1, who are all spare on every day that they work. No owner would want them hired, or would call 546 "the best found".

**Also seen:**
- With all 364 in use and needs of `230 230 230 231 230 230 230`, it hires 105, and 104 of them go on start 1. `--hire 2` covers every day.
- An everyday pattern shows it with no waiting. `-p 5on2off --now "100 100 100 100 100 100 99" -t 0s 500` hires 1 on start 7, which is enough, and 136 more on start 1.
- With the usual limit, 25 of 116 questions on patterns of 5 to 51 weeks had hires who could be struck off the page with no day left short. The shortest of those patterns had 18 weeks.

### What else was tried
None of this found a bug.
- 4,500 questions had their answer in fractions and their counting bound compared with a separate exact solver, and their lists of weighted days reworked.
- The same questions were mirrored, shifted by a day, and given their patterns in reverse. Each mended roster was fed back to `--now`, and `--hire` was given the number hired, one more and one fewer. The answers all agreed.
- 6,000 weeks were mended on one or two everyday patterns, with up to thousands of officers. All but three took under 4 s (question 12).
- 3,000 questions had up to five everyday patterns and up to 365 needs, and the slowest took 5.8 s. Another 344 mended a quarter's or a year's needs in time.
- Limits of up to 5 minutes. At `-t 100s`, the largest tables overran by about 4 s and took under 1.2 GB. Cycles of 72,072 to 100,000 days were mended within 11 s at the usual limit.
- Names in wide, combining and right-to-left letters, bytes that aren't UTF-8, Windows line ends, misspelt patterns, and a closed standard output.

### For the owner to decide
These go on from the list above, and the worst is first. Each keeps to the rules in NOTES.md.

9. **Is a stated gap still good enough when it's a third of the headcount, and the answer can be seen by hand?** With P as above, `-p $P -t 5m 230` takes five minutes and prints 546 officers, with a gap of 182. One officer on each start covers it with 364. README.md warns of "a tenth of the headcount or more".
10. **Should weekdays that are named out of order be refused?** A sorted spreadsheet gives `-p 5on2off Fri=14 Mon=17 Sat=16 Sun=11 Thu=19 Tue=13 Wed=15`. Names are only labels, so the page starts 8 on Fri, 6 on Sat, 7 on Thu and 2 on Tue, with no warning. A planner who starts them on those weekdays has 9 of Thursday's 19.
11. **Should a name that's a range of days be refused?** `-p 5on2off Mon-Fri=10` calls 14 the minimum, where the weekday desk takes 10. That's the harm that the warning about drift was added for, but a single need never brings it. Likewise, `17/13/15/Thu=19` is read as one need of 19.
12. **Is a pattern of two weeks an everyday one, which should finish in time?** `-p 6on2off --now "43 44 23 31 37 42 32 35" -p 5on2off4on3off --now "32 50 27 31 23 32 34 49 27 37 39 50 44 35"`, with seven needs of 557, uses all of `-t 1m`. It moves 136, and says that it takes at least 135. README.md names this gap mostly for two patterns of two weeks or more.
13. **Should a run of spaces in a picture be refused, even if it has a dot too?** `-p "XXXXX  XXXXX.." 10` is read as ten on and two off, and 12 is called the minimum. If the blanks were days off, it takes 14. The page does show the picture as it was read.
