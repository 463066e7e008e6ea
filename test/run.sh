#!/bin/sh
# Tests the output and exit codes of the built program, $PROGRAM. It runs in an empty folder.
set -eu

"$PROGRAM" 5:3:1 > out
grep -q 'A marble run for 5:3:1' out

"$PROGRAM" --help > out
grep -q usage out

code=0
"$PROGRAM" five 2> err || code=$?
test "$code" = 2
grep -q "isn't a whole number" err

# Runs that come to just a billion marbles are allowed.
"$PROGRAM" 1:3 -n 250000000 --runs 4 > out
grep -q 'After 250,000,000 marbles, with the coins run 4 times' out

# Without a seed, the coins are new each time. Three runs share one by chance once in a trillion.
for _ in 1 2 3; do "$PROGRAM" 5:3:1 | grep -e --seed; done > seeds
test "$(sort -u seeds | wc -l)" -gt 1

# A report that couldn't be written doesn't pass for a success.
if [ -c /dev/full ]; then
  code=0
  "$PROGRAM" 5:3:1 > /dev/full 2> err || code=$?
  test "$code" = 1
  grep -q 'output was lost' err
fi
