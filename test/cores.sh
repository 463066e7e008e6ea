#!/bin/sh
# A seed gives the same report on any number of cores. Only the built program can show that, since
# `stet test` runs a parallel loop's passes in order. STET_CORES is only a limit, so no run here has
# more cores than the machine does.
set -eu

check() {
  STET_CORES=1 "$PROGRAM" "$@" > alone
  for cores in 2 3 4 16; do
    STET_CORES=$cores "$PROGRAM" "$@" > together
    cmp -s alone together || { echo "$cores cores gave another report for $*"; exit 1; }
  done
}

# These are counted by planes, by paths and by the table. The last has many suspects to settle.
for seed in 1 2 3; do
  check -n 20000000 --seed "$seed" 5:3:1
  check -n 10000001 --seed "$seed" $(seq 250)
  check -n 3000000 --seed "$seed" 1000000:999999:1
  check -n 2000000 --seed "$seed" $(seq 1000)
done

# Many runs share the cores, and long ones have their own parallel loops too.
check -n 90 --runs 1000 --seed 1 5:3:1
check -n 300000 --runs 70 --seed 1 $(seq 250)
check -n 3000000 --runs 3 --seed 18446744073709551615 1000000:999999:1
