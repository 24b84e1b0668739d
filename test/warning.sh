#!/bin/sh
# A later week with nothing used is warned of, and its booklet is left as it is.
set -eu
. "$(dirname "$0")/helpers.sh"

warns_and_prints() {
  prints "$@" 2> warning.txt
  test "$(wc -l < warning.txt)" -eq 1
  grep -q '^mirrors: warning: --used ' warning.txt

  # The booklet is the same if the warning has nowhere to go.
  prints "$@" 2>&-
  if test -w /dev/full; then prints "$@" 2> /dev/full; fi
}

warns_and_prints "2411954426 1055" --mix 4,3,0,1,0 --seed 7 --week 2 --used 0,0,0,0,0 --part answers
warns_and_prints "1756300974 5689" -n 1 --seed 7 --week 14 --used 0,0,0,0,0 --title 'C Wing'

# Week 1 isn't warned of.
prints "3940886120 221" --mix 1,0,0,0,0 --seed 7 --week 1 --used 0,0,0,0,0 --part answers \
  2> warning.txt
test ! -s warning.txt
