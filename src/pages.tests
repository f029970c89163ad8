// The pages that the real main prints for particular questions.
import server/scenarios
import ./main { cover, page, page_for, week }
import ./skeptic { Question }

with scenarios

// A year of five on and two off, with six weeks' leave.
const year_with_leave: Text = "XXXXX..".repeat(46) + ".".repeat(42)

test "the README's example" { expect cover("-p 5on2off {week}") == page("post-office") }

test "the first line says how sure the headcount is" {
  expect cover("-p 5on2off 17 13 15 19 14 16 11").stdout
    .starts_with("23 officers: the minimum, proved by counting.\n")
  expect cover("-p 5on2off -p 4on4off 9 9 9 9 12 14 10").stdout
    .starts_with("15 officers: the minimum, proved by counting.\n")
  expect cover("-p X.X... 1").stdout
    .starts_with("4 officers: the minimum, proved by a finished search.\n")
}

test "when time runs out, the gap is stated and nothing is called the minimum" {
  output = cover("-p X.X... 1 --time-limit 0s").stdout
  expect output.starts_with("4 officers: the best found before time ran out.\n")
  expect output.contains("It takes at least 3, so a gap of 1 remains.")
  expect not output.contains("minimum")
}

test "a minimum that only the search proves ends with a note on the search" {
  expect cover("-p 3on1off1on2off 3 6 5 5 4 5 4") == page("finished-search")
}

test "the last time limit counts" {
  expect cover("-p X.X... -t 1m -t 0s 1") == page("gap-of-one")
}

// The walk chooses its moves at random, but from a fixed seed.
test "a run that finishes prints the same page, whatever its time limit" {
  question = "-p 3on1off1on2off -p 4on4off 9 9 9 9 12 14 10"
  first = cover(question)
  expect first.stdout.contains("the minimum")
  expect cover("{question} -t 1h") == first
}

test "needs that drift bring a warning, with or without the line about fractions" {
  expect cover("-p 5on2off Mon=10 Tue=10 Wed=10 Thu=10 Fri=10") == page("weekday-desk")
  expect cover("-p 1on1off -t 0s 1 0 0") == page("three-needs")
}

test "needs that fill the cycle, or are whole weeks, bring no warning" {
  expect cover("-p 2on2off 1 2 2 1") == page("four-needs")
  expect cover("-p 1on1off 3 3 3 3 3 0 0") == page("whole-week")
}

test "a week may begin on any day, and other names are just labels" {
  expect cover(
    "-p 5on2off --now '3 3 4 3 4 3 4' Saturday=16 SUN=11 mon=17 Tues=13 Wed=15 Market=19 Fri=14"
  ) == page("mixed-names")
}

test "spaces join runs into one pattern" {
  expect cover("-p '1 on 1 off 2 on 3 off' 2 0 2 2 0 0 0") == page("spaced-runs")
}

test "spaces in a picture that has a dot aren't days off" {
  expect cover("-p 'XXXXX  XXXXX..' 10") == cover("-p 10on2off 10")
}

test "the same number on every start is found, even with no time" {
  expect cover("-p 4on3off -p 5on2off -t 0s 500") == page("even-roster")
  expect cover("-p {year_with_leave} -t 0s 230").stdout.lines()[0]
    == "364 officers: the minimum, proved by counting."
}

test "two moves mend a short Thursday" {
  expect cover("-p 5on2off --now '4 3 4 3 4 3 3' {week}") == page("short-thursday")
}

test "a roster that's too small is made up by hiring" {
  expect cover("-p 5on2off --now '3 3 3 3 3 3 3' {week}") == page("two-hired")
}

test "a new station gets the smallest largest spare" {
  expect cover("-p 5on2off --now 0 14 11 6 9 6 12 11") == page("new-station")
}

test "an unquoted --now that begins with 0 is a lone 0, and the rest are needs" {
  run = cover("-p 4on4off --now 0 6 6 6 6 6 6 6 {week}")
  expect run.exit_code == 0 and run == cover("-p 4on4off 6 6 6 6 6 6 6 {week} --now 0")
}

test "a roster that covers is printed unchanged, even with no time" {
  expect cover("-p 5on2off --now '1 1 0 2 0 0 1' -t 0s 4 3 2 5 1 3 1") == page("already-covers")
}

test "an officer may move to another pattern" {
  expect cover(
    "-p 5on2off --now '2 0 1 0 1 0 0' -p 3on4off --now '0 0 0 0 2 0 0' Mon=4 Tue=4 Wed=4 Thu=4 Fri=5 Sat=3 Sun=3"
  ) == page("two-patterns")
}

test "officers stay on a start that works the same days as an earlier one" {
  expect cover("-p X.X. --now '0 0 2 2' 3 1") == page("repeated-starts")
}

test "a pattern that's given twice keeps both its rows" {
  expect cover("-p 5on2off --now '4 3 0 3 0 3 0' -p 5on2off --now '0 0 4 0 4 0 3' {week}")
    == page("same-pattern-twice")
}

test "with no time, the moves get a bound of 0" {
  expect cover("-p X. --now '9 0' -t 0s 2 2") == page("moves-out-of-time")
}

test "thousands of officers are moved" {
  expect cover(
    "-p 5on2off --now '3000 3000 3000 3000 3000 3000 3000' 17001 13002 15003 19004 14005 16006 11007"
  ) == page("thousands")
}

test "one vacancy takes one hire, even with no time" {
  expect cover("-p 5on2off --now '100 100 100 100 100 100 99' -t 0s 500") == page("one-vacancy")
  expect cover("-p 5on2off --now '104 98 101 99 97 102 98' -t 0s 501 499 503 501 500 498 498")
    == page("uneven-vacancy")
}

test "one vacancy in a year's pattern takes one hire" {
  now = List.filled(363, 1) + [0]
  output = page_for(Question { needs: [230], patterns: [year_with_leave], now: [now] }, 0s)
  expect output.starts_with("364 officers: the minimum, proved by counting.\n")
  expect output.contains("The roster below has 364 officers, with 0 moved and 1 hired.")
}

test "two recruits mend a short Thursday with nobody moved" {
  expect cover("-p 5on2off --now '4 3 4 3 4 3 3' --hire 2 {week}") == page("two-recruits")
}

test "a hiring freeze mends by moves alone" {
  expect cover("-p 5on2off --now '4 3 4 3 4 3 3' --hire 0 {week}") == page("short-thursday")
}

test "recruits beyond the headcount save moves" {
  expect cover("-p 5on2off --now '3 3 3 3 3 3 3' --hire 3 {week}") == page("three-recruits")
}

test "recruits are added to a roster that covers" {
  expect cover("-p 5on2off --now '7 5 1 8 0 2 0' --hire 3 {week}") == page("covers-with-recruits")
}

test "a new station is laid out at the size that's asked for" {
  expect cover("-p 5on2off --now 0 --hire 25 {week}") == page("station-of-25")
}

test "a recruit may take any pattern" {
  expect cover(
    "-p 5on2off -p 3on4off --now '3 1 1 0 1 0 0' --now 0 --hire 2 Mon=4 Tue=4 Wed=5 Thu=5 Fri=6 Sat=4 Sun=3"
  ) == page("recruits-two-patterns")
}

test "recruits who mend the roster in use are enough, though the search has no time" {
  expect cover("-p 5on2off -t 0s 4 3 2 5 1 3 1").stdout.starts_with("6 officers: the best")
  output = cover("-p 5on2off --now '1 1 0 1 0 0 1' --hire 1 -t 0s 4 3 2 5 1 3 1").stdout
  expect output.starts_with("5 officers")
  expect output.contains("The roster below has 5 officers, with 0 moved and 1 hired.")
}

test "a recruit joins even if nobody is needed" {
  expect cover("-p 5on2off --now '0 2 0 0 0 0 0' --hire 1 0") == page("nobody-needed")
}

test "with no time, the page has the recruits spread evenly" {
  expect cover("-p XX.. --now '1 0 1 0' --hire 40 -t 0s 1") == page("spread-recruits")
}
