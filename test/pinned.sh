#!/bin/sh
# A command that's printed in an old booklet still gives that booklet, byte for byte.
set -eu
. "$(dirname "$0")/helpers.sh"

# Counts that are shared among the levels.
prints "2737667718 2786184" -n 1000 --seed 1
prints "3060898965 13927167" -n 5000 --seed 2
prints "2559928535 19670427" -n 15000 --to beginner --seed 3
prints "3196320648 27626" -n 7 --from medium --seed 18446744073709551615
prints "3676544805 1133" -n 7 --seed 11 --part answers

# An Expert puzzle's hints.
prints "320279227 4628" -n 1 --from expert --seed 304 --part puzzles,hints,answers

# Repeated options.
prints "3279791292 1073" -n 5 --to hard --seed 1 -n 2 --to medium --seed 7 --part puzzles

# Mixes, weeks and parts.
prints "2475593500 537" --mix 0,1,1,1,0 --seed 7 --part answers
prints "1683100774 5964" -n 3 --from easy --to hard --seed 7 --week 1 --part puzzles,rules
prints "1750470685 7680" --mix 1,0,1,0,0 --seed 7 --week 2 --used 2,2,1,0,0
prints "46609188 778" --mix 1,0,0,0,0 --seed 1 --week 999 --used 15863,0,0,0,0 \
  --part puzzles,answers

# Titles.
prints "3996536787 5484" --mix 1,0,0,0,0 --seed 7 --title 'C Wing'
prints "4005654289 4994" --mix 1,0,1,0,0 --seed 7 --week 2 --used 2,2,1,0,0 \
  --part rules,puzzles --title 'C Wing Puzzle Circle'
prints "2914154845 3817" -n 1 --from easy --to easy --seed 7 --part rules,answers --title Maths
prints "3014196536 1540" --mix 0,1,0,0,0 --seed 18446744073709551615 --week 999 --used 0,5,0,0,0 \
  --part hints,answers --title 'Education Wing Puzzle Circle'

# A title that's quoted in halves, and one that looks like an option.
prints "3594759470 3881" --mix 1,0,0,0,0 --seed 7 --week 1 --title "'a'b'c'd'e'f'g'h'i'j'klmnopq" \
  --part rules
prints "3423154822 221" --mix 1,0,0,0,0 --seed 7 --title --week --week 1 --used 3,0,0,0,0 \
  --part answers

# Long commands on page 2. The second just fits on its line, and the third is a column over.
prints "1470787477 3589" -n 100 --to beginner --seed 18446744073709551615 --part rules
prints "1710245499 3581" -n 10 --to beginner --seed 1234567890123456789 --part rules
prints "167520469 4633" -n 10 --to beginner --seed 12345678901234567890 --part rules,answers
