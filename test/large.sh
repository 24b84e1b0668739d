#!/bin/sh
# Large booklets, made on real cores.
set -eu

# A thousand puzzles come out in order, on pages that fit the paper.
"$PROGRAM" -n 1000 --seed 1 > large.txt
test "$(grep -c ', difficulty ' large.txt)" -eq 1000
sed -n 's/.*, difficulty \([0-9]*\)\..*/\1/p' large.txt | sort -n -c
awk 'BEGIN { RS = "\f" } gsub(/\n/, "\n") > 60 { exit 1 }' large.txt
tr -d '\f' < large.txt | awk 'length > 72 { exit 1 }'

# A seed gives the same booklet on one core as on all of them.
if command -v taskset > /dev/null; then
  core=$(taskset -cp $$ | sed 's/.*: //; s/[,-].*//')
  "$PROGRAM" -n 2000 --seed 2 > all-cores.txt
  taskset -c "$core" "$PROGRAM" -n 2000 --seed 2 | cmp - all-cores.txt
fi
