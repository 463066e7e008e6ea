#!/bin/sh
# Sends ten million marbles through a few hundred junctions, and then through a design with the most
# cups and the deepest tree.
set -eu

# The parts 1 to 250 add up to 31,375, and this many marbles is 319 times that.
timeout 20 "$PROGRAM" -n 10008625 $(seq 250) > out
grep -Eq '^A marble run for 250 cups, with [3-9][0-9]{2} junctions' out
tr -d , < out | awk '
  /^[A-Z]+ +[0-9]/ { cups++; by_coins += $6; if ($4 != 319 * $2) wrong++ }
  END { exit !(cups == 250 && by_coins == 10008625 && !wrong) }'
grep -Eq "^widest gap in use between a junction's exits +[01] " out

timeout 30 "$PROGRAM" -n 10000000 $(seq 999001 1000000) > out
tr -d , < out | awk '
  /^[A-Z]+ +[0-9]/ { cups++; by_rotors += $4; by_coins += $6 }
  END { exit !(cups == 1000 && by_rotors == 10000000 && by_coins == 10000000) }'
