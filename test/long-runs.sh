#!/bin/sh
# Long runs print just what they would if each marble were rolled through each junction in turn. The
# checksums come from earlier versions of this tool that did roll every marble: the first seven from
# commit e53b219, and the last four from such a build of bd6cb51. Two of the summary's labels have
# been reworded since, and d973711 replaced just those in the reports before taking their checksums.
set -eu

check() {
  expected=$1 marbles=$2 seed=$3
  shift 3
  found=$("$PROGRAM" -n "$marbles" --seed "$seed" "$@" | cksum | cut -d ' ' -f 1)
  test "$found" = "$expected" || { echo "$marbles marbles into $* gave another report"; exit 1; }
}

check 1903866026 100000000 1 $(seq 250)
check 236131502 100000000 1 1:10:45:120:210:252:210:120:45:10:1
check 2168140655 100000000 1 5:3:1
check 3623110564 20000003 2 $(seq 40)
check 3817428587 20000000 3 1:0:65535
check 312502038 20000000 4 60000 $(seq 100)
check 1706529755 5000000 5 $(seq 999001 1000000)

# These designs have their parts multiplied.
check 2599297180 3000000 18446744073709551615 7
check 3150160980 20000003 6 3:2
check 2762204693 20000003 7 262144:65537
check 3160470440 20000003 8 $(seq 342 | sed 's/.*/1/')
