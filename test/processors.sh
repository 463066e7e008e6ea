#!/bin/sh
# The vector code has a version for each kind of processor, and each gives the same report.
# Valgrind's processor has no AVX-512, so on a machine that does, this compares two versions.
set -eu

if ! command -v valgrind > /dev/null; then
  echo "valgrind isn't installed" > "$SKIP_FILE"
  exit 0
fi

check() {
  "$PROGRAM" -n 1000000 --seed 1 "$@" > native
  valgrind --quiet --tool=none "$PROGRAM" -n 1000000 --seed 1 "$@" > emulated
  cmp -s native emulated || { echo "another processor gave another report for $*"; exit 1; }
}

# Planes have their own code for two, four, six and eight levels. Then come paths and the table.
check 5:3:1
check 100:50:7
check 1000:500:7
check 1:0:65535
check $(seq 250)
check 1000000:999999:1
