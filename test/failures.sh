#!/bin/sh
# The failures that need the built program: raw bytes, a list that runs out and a full disk.
set -eu
. "$(dirname "$0")/helpers.sh"

# The same as exits_with, and no part of a booklet is printed.
stops_with() {
  exits_with "$@" > output.txt
  test ! -s output.txt
}

# A title that isn't even UTF-8 is refused.
stops_with 2 "--title" --title "$(printf 'Caf\351')"

# Asking for more puzzles than there are is an error, even if a week goes just one past the end.
ran_out="couldn't find more than 15864 different beginner puzzles"
stops_with 1 "$ran_out" -n 9223372036854775807 --seed 1
stops_with 1 "$ran_out" --mix 2,0,0,0,0 --seed 1 --week 999 --used 15863,0,0,0,0

# A plain -n has no limit, so it runs out where a week's would be refused.
stops_with 1 "$ran_out" -n 500001 --seed 1

if test -w /dev/full; then exits_with 3 "the booklet is incomplete" -n 1 > /dev/full; fi
