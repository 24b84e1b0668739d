#!/bin/sh
# Page 2's command prints its booklet again when it's pasted into a real shell.
set -eu
. "$(dirname "$0")/helpers.sh"

mirrors() { "$PROGRAM" "$@"; }

# Leaves the booklet for these arguments in booklet.txt.
prints_again() {
  mirrors "$@" > booklet.txt
  paste_from 'TO PRINT THIS BOOKLET AGAIN' booklet.txt > again.txt
  cmp again.txt booklet.txt
}

# These commands are broken over lines.
prints_again -n 2 --seed 18446744073709551615 --week 10 --used 10,99999,100000,0,0
grep -q ' \\$' pasted.sh
prints_again -n 100 --to beginner --seed 18446744073709551615
grep -q ' \\$' pasted.sh

# A title comes through on every page, whatever a shell would make of its characters.
for title in "Jo's  Puzzle Circle" '-$HOME `id` "*" \ ; # !' "'a'b'c'd'e'f'\\ g'h'i'j'k'l''"; do
  prints_again --title "$title"
  test "$(grep -cF -e "= $title ==" booklet.txt)" -eq "$(grep -c ' Page [0-9]*$' booklet.txt)"
done
