#!/bin/sh
# Sends ten million marbles through a few hundred junctions, in one run and in a thousand, and then
# through a design with the most cups and the deepest tree.
set -eu

# The parts 1 to 250 add up to 31,375, and this many marbles is 319 times that.
timeout 20 "$PROGRAM" -n 10008625 $(seq 250) > out
grep -Eq '^A marble run for 250 cups, with [3-9][0-9]{2} junctions' out
tr -d , < out | awk '
  /^[A-Z]+ +[0-9]/ { cups++; by_coins += $6; if ($4 != 319 * $2) wrong++ }
  END { exit !(cups == 250 && by_coins == 10008625 && !wrong) }'
grep -Eq "^widest gap in use of exits, at the end +[01] " out

# Each of the 250 averages is rounded by half a hundredth at most.
timeout 20 "$PROGRAM" -n 10000 --runs 1000 $(seq 250) > out
tr -d , < out | awk '
  /^[A-Z]+ +[0-9]/ { cups++; by_coins += $7; if ($6 > $7 || $7 > $8) wrong++ }
  /^at the/ { rows++; if ($NF + $(NF - 1) + $(NF - 2) != 1000) wrong++ }
  END { exit !(cups == 250 && rows == 2 && by_coins >= 9998.75 && by_coins <= 10001.25 && !wrong) }'

timeout 30 "$PROGRAM" -n 10000000 $(seq 999001 1000000) > out
tr -d , < out | awk '
  /^[A-Z]+ +[0-9]/ { cups++; by_rotors += $4; by_coins += $6 }
  END { exit !(cups == 1000 && by_rotors == 10000000 && by_coins == 10000000) }'
