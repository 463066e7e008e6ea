#!/bin/sh
# Tests the output and exit codes of the built program, $PROGRAM. It runs in an empty folder.
set -eu

"$PROGRAM" 5:3:1 > out
grep -q 'A marble run for 5:3:1' out

"$PROGRAM" --help > out
grep -q usage out

code=0
"$PROGRAM" five 2> err || code=$?
test "$code" = 2
grep -q "isn't a whole number" err
