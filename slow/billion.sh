#!/bin/sh
# Runs the largest input: one whole round of a design with 1,000 cups, which is nearly a billion
# marbles. It takes up to a minute or so. Set PROGRAM to the built program.
set -eu

"$PROGRAM" -n 999500500 $(seq 999001 1000000) | tr -d , | awk '
  /^[A-Z]+ +[0-9]/ { cups++; by_coins += $6; if ($4 != $2) wrong++ }
  END { exit !(cups == 1000 && by_coins == 999500500 && !wrong) }'
