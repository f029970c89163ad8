#!/bin/sh
# Tests the output and exit codes of the built program, $PROGRAM. It runs in an empty folder.
set -eu

"$PROGRAM" -p 5on2off Mon=17 Tue=13 Wed=15 Thu=19 Fri=14 Sat=16 Sun=11 > out
grep -qxF '23 officers: the minimum, proved by counting.' out

code=0
"$PROGRAM" -p 5on 3 > out 2> err || code=$?
test "$code" = 2
test ! -s out
grep -qF 'write it as 5on2off' err

if [ -w /dev/full ]; then
  code=0
  "$PROGRAM" -p 5on2off 3 > /dev/full 2> err || code=$?
  test "$code" = 3
  grep -qF 'output was lost' err
fi
