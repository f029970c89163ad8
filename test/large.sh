#!/bin/sh
# Runs the built program, $PROGRAM, on large inputs and against a real clock.
set -eu

# Prints $1 uneven needs, of at most $2 each.
needs() {
  awk -v days="$1" -v most="$2" \
    'BEGIN { for (day = 0; day < days; day++) printf "%d\n", most - day * day % 13 }'
}

expect_start() {
  head -n 1 out | grep -qF -- "$1" || { echo "expected '$1', but got: $(head -n 2 out)"; exit 1; }
}

expect_line() {
  grep -qF -- "$1" out || { echo "expected '$1', but got: $(head -n 8 out)"; exit 1; }
}

# Runs the program on the other arguments, which has to take at least $1 seconds and less than $2.
run_within() {
  least=$1 limit=$2
  shift 2
  began=$(date +%s)
  "$PROGRAM" "$@" > out
  seconds=$(($(date +%s) - began))
  [ "$seconds" -ge "$least" ] && [ "$seconds" -lt "$limit" ] || { echo "took $seconds s: $*"; exit 1; }
}

# A year of needs, with patterns of one, two and four weeks.
"$PROGRAM" -p 4on3off -p 2on2off3on2off2on3off -p 4on3off3on1off3on3off4on7off \
  -t 1m $(needs 364 40) > out
expect_start 'the minimum'

# A great many patterns.
"$PROGRAM" -t 1m 2 $(awk 'BEGIN {
  for (n = 0; n < 8192; n++) {
    days = "X"
    for (bit = 1; bit < 8192; bit *= 2) days = days (int(n / bit) % 2 ? "X" : ".")
    print "-p" days
  }
}') > out
expect_start '2 officers: the minimum'

# The longest cycle, the largest table and the largest needs, all at once.
"$PROGRAM" -p 31on19off23on27off -t 0s $(needs 100000 1000000000) > out
expect_start 'the best found before time ran out'

# The longest cycle again, with needs that drift.
"$PROGRAM" -p 23on9off -t 0s $(needs 3125 1000000000) > out
grep -qF "the 3,125 needs aren't whole weeks, and repeat end to end over a cycle of 100,000 days" out

# Crews of two cover this pattern exactly, and an odd need leaves far too many cases to search.
run_within 2 8 -p 4on3off3on1off3on3off4on7off -t 2s 999999999
expect_start 'the best found before time ran out'
grep -qF 'It takes at least 1,999,999,998, so a gap of' out

# Thousands of officers are mended on two patterns, well within the usual limit.
run_within 0 5 -p 5on2off --now "900 0 700 0 1100 300 0" \
  -p 4on4off --now "$(needs 8 500 | tr '\n' ' ')" 4701 4302 4503 4904 4405 3606 3107
expect_line 'No roster of that size moves fewer.'

# A year with six weeks' leave keeps a gap at the usual limit, but moving is enough to cover it.
year=$(printf '5on2off%.0s' $(seq 45))5on44off
"$PROGRAM" -p "$year" --now "$(printf '1 1 0 1 1 1 0 %.0s' $(seq 52))" \
  170 130 150 190 140 160 110 > out
expect_line 'moved and 0 hired.'

# The longest pattern that fits the table, with one vacancy, and then with the largest need.
longest=$(printf '5on2off%.0s' $(seq 440))5on77off
"$PROGRAM" -p "$longest" --now "$(printf '1 %.0s' $(seq 3161))0" -t 0s 2205 > out
expect_line 'with 0 moved and 1 hired.'
"$PROGRAM" -p "$longest" -t 0s 999998370 > out
expect_start '1,434,011,268 officers: the minimum'

# The longest cycle and the largest needs, with the largest count all on one start.
"$PROGRAM" -p 31on19off23on27off --now "1000000000 $(needs 99 13 | tr '\n' ' ')" -t 0s \
  $(needs 100000 1000000000) > out
expect_line 'and leaves 46,000 days short.'

# The longest cycle again, with large counts on every start and the most recruits.
"$PROGRAM" -p 31on19off23on27off --now "1000000000 $(needs 99 1000000000 | tr '\n' ' ')" \
  --hire 1000000000 -t 0s $(needs 100000 1000000000) > out
expect_line 'with 0 moved and 1,000,000,000 hired.'

# The most recruits are placed exactly on two patterns, well within the usual limit.
run_within 0 5 -p 5on2off --now 0 -p 4on4off --now 0 --hire 1000000000 17 13 15 19 14 16 11
expect_line 'with 0 moved and 1,000,000,000 hired.'
