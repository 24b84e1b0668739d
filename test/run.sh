#!/bin/sh
# Runs the built program, $PROGRAM, for what a test can't show: large booklets, real cores and a
# full disk.
set -eu

# A thousand puzzles come out in order, on pages that fit the paper.
"$PROGRAM" -n 1000 --seed 1 > large.txt
test "$(grep -c ', difficulty ' large.txt)" -eq 1000
sed -n 's/.*, difficulty \([0-9]*\)\..*/\1/p' large.txt | sort -n -c
awk 'BEGIN { RS = "\f" } gsub(/\n/, "\n") > 60 { exit 1 }' large.txt
tr -d '\f' < large.txt | awk 'length > 72 { exit 1 }'

# A seed that's printed in an old booklet still gives that booklet, byte for byte.
test "$(cksum < large.txt)" = "2737667718 2786184"
test "$("$PROGRAM" -n 5000 --seed 2 | cksum)" = "3060898965 13927167"
test "$("$PROGRAM" -n 15000 --to beginner --seed 3 | cksum)" = "2559928535 19670427"
test "$("$PROGRAM" -n 7 --from medium --seed 18446744073709551615 | cksum)" = "3196320648 27626"

# So do mixes, weeks and parts.
pinned() {
  sum=$1
  shift
  "$PROGRAM" "$@" > pinned.txt
  test "$(cksum < pinned.txt)" = "$sum"
}
pinned "2475593500 537" --mix 0,1,1,1,0 --seed 7 --part answers
pinned "1683100774 5964" -n 3 --from easy --to hard --seed 7 --week 1 --part puzzles,rules
pinned "1750470685 7680" --mix 1,0,1,0,0 --seed 7 --week 2 --used 2,2,1,0,0
pinned "46609188 778" --mix 1,0,0,0,0 --seed 1 --week 999 --used 15863,0,0,0,0 \
  --part puzzles,answers

# And so do titles.
pinned "3996536787 5484" --mix 1,0,0,0,0 --seed 7 --title 'C Wing'
pinned "4005654289 4994" --mix 1,0,1,0,0 --seed 7 --week 2 --used 2,2,1,0,0 \
  --part rules,puzzles --title 'C Wing Puzzle Circle'
pinned "2914154845 3817" -n 1 --from easy --to easy --seed 7 --part rules,answers --title Maths
pinned "3014196536 1540" --mix 0,1,0,0,0 --seed 18446744073709551615 --week 999 --used 0,5,0,0,0 \
  --part hints,answers --title 'Education Wing Puzzle Circle'

# A later week with nothing used is warned of, and its booklet is left as it is.
warned() {
  pinned "$@" 2> warning.txt
  test "$(wc -l < warning.txt)" -eq 1
  grep -q '^mirrors: warning: --used ' warning.txt

  # The booklet is the same if the warning has nowhere to go.
  pinned "$@" 2>&-
  if test -w /dev/full; then pinned "$@" 2> /dev/full; fi
}
warned "2411954426 1055" --mix 4,3,0,1,0 --seed 7 --week 2 --used 0,0,0,0,0 --part answers
warned "1756300974 5689" -n 1 --seed 7 --week 14 --used 0,0,0,0,0 --title 'C Wing'
pinned "3940886120 221" --mix 1,0,0,0,0 --seed 7 --week 1 --used 0,0,0,0,0 --part answers \
  2> warning.txt
test ! -s warning.txt

# A command that's broken over lines runs in a shell as it's printed.
mirrors() { "$PROGRAM" "$@"; }
mirrors -n 2 --seed 18446744073709551615 --week 10 --used 10,99999,100000,0,0 > week.txt
sed -n '/^TO PRINT THIS BOOKLET AGAIN/,/^$/p' week.txt | sed 1d > again.sh
grep -q ' \\$' again.sh
. ./again.sh | cmp - week.txt

# So does one with -n. The second of these just fits on its line, and the third is a column over.
pinned "1470787477 3589" -n 100 --to beginner --seed 18446744073709551615 --part rules
pinned "1710245499 3581" -n 10 --to beginner --seed 1234567890123456789 --part rules
pinned "167520469 4633" -n 10 --to beginner --seed 12345678901234567890 --part rules,answers
mirrors -n 100 --to beginner --seed 18446744073709551615 > long.txt
sed -n '/^TO PRINT THIS BOOKLET AGAIN/,/Page 3$/p' long.txt | sed '1d; $d' > again.sh
. ./again.sh | cmp - long.txt

# So does one with a title, whatever a shell would make of its characters.
for title in "Jo's  Puzzle Circle" '-$HOME `id` "*" \ ; # !' "'a'b'c'd'e'f'\\ g'h'i'j'k'l''"; do
  mirrors --title "$title" > titled.txt
  sed -n '/^TO PRINT THIS BOOKLET AGAIN/,/Page 3$/p' titled.txt | sed '1d; $d' > again.sh
  . ./again.sh | cmp - titled.txt
  test "$(grep -cF -e "= $title ==" titled.txt)" -eq "$(grep -c ' Page [0-9]*$' titled.txt)"
done

# A title that isn't even UTF-8 is refused.
code=0
mirrors --title "$(printf 'Caf\351')" > refused.txt 2> error.txt || code=$?
test "$code" -eq 2
test ! -s refused.txt
grep -q -e --title error.txt

# A seed gives the same booklet on one core as on all of them.
if command -v taskset > /dev/null; then
  core=$(taskset -cp $$ | sed 's/.*: //; s/[,-].*//')
  "$PROGRAM" -n 2000 --seed 2 > all-cores.txt
  taskset -c "$core" "$PROGRAM" -n 2000 --seed 2 | cmp - all-cores.txt
fi

# Asking for more puzzles than there are is an error, and prints no part of a booklet.
code=0
"$PROGRAM" -n 9223372036854775807 --seed 1 > too-many.txt 2> error.txt || code=$?
test "$code" -eq 1
test ! -s too-many.txt
grep -q "couldn't find more than 15864 different beginner puzzles" error.txt

# So is a week that goes one past the end of a list.
code=0
"$PROGRAM" --mix 2,0,0,0,0 --seed 1 --week 999 --used 15863,0,0,0,0 > too-many.txt 2> error.txt ||
  code=$?
test "$code" -eq 1
test ! -s too-many.txt
grep -q "15864 different beginner puzzles" error.txt

if test -w /dev/full; then
  code=0
  "$PROGRAM" -n 1 > /dev/full 2> error.txt || code=$?
  test "$code" -eq 3
fi
