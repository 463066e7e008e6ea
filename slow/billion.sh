#!/bin/sh
# Runs the largest input: one whole round of a design with 1,000 cups, which is nearly a billion
# marbles. Each case takes up to a minute or so. Set PROGRAM to the built program.
set -eu

"$PROGRAM" -n 999500500 $(seq 999001 1000000) | tr -d , | awk '
  /^[A-Z]+ +[0-9]/ { cups++; by_coins += $6; if ($4 != $2) wrong++ }
  END { exit !(cups == 1000 && by_coins == 999500500 && !wrong) }'

# The most runs, with as many marbles as they may have. Each average is rounded by 0.005 at most.
most_runs() {
  "$PROGRAM" -n 100000 --runs 10000 "$@" | tr -d , | awk '
    /^[A-Z]+ +[0-9]/ { cups++; by_coins += $7 }
    /^at the/ { rows++; if ($NF + $(NF - 1) + $(NF - 2) != 10000) wrong++ }
    END { exit !(cups == 1000 && rows == 2 && by_coins >= 99995 && by_coins <= 100005 && !wrong) }'
}

most_runs $(seq 999001 1000000)

# Of the inputs that were tried for README.md, these took the most time and the most memory.
most_runs $(yes 65535 | head -998) 983039 786431
most_runs $(yes 262143 | head -987) $(yes 786431 | head -13)
