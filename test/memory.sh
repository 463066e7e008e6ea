#!/bin/sh
# A billion marbles take no more memory than a hundred million. The peak that the kernel reports
# wanders by about 300 KB from run to run, so that's allowed for, and there are three tries.
set -eu

if ! /usr/bin/time -f %M -o peak true 2> /dev/null; then
  echo "GNU time isn't installed" > "$SKIP_FILE"
  exit 0
fi

noise_kb=300

peak_kb() {
  /usr/bin/time -f %M -o peak "$PROGRAM" --seed 1 "$@" > /dev/null
  cat peak
}

check() {
  name=$1 runs=$2
  shift 2
  shorter=0
  for _ in 1 2 3; do
    found=$(peak_kb -n $((100000000 / runs)) --runs "$runs" "$@")
    shorter=$((found > shorter ? found : shorter))
    longer=$(peak_kb -n $((1000000000 / runs)) --runs "$runs" "$@")
    if [ "$longer" -le $((shorter + noise_kb)) ]; then return; fi
  done

  echo "$name took $shorter KB for a hundred million marbles, and $longer KB for a billion"
  exit 1
}

# Each core has its own scratch space, so their number is fixed.
export STET_CORES=2
check "5:3:1" 1 5:3:1
check "250 cups" 1 $(seq 250)
check "1,000 cups" 1 $(seq 1000)
check "four runs with 250 cups" 4 $(seq 250)
