#!/bin/sh
# Follows README.md as a tutor would, in a shell that has no mirrors on its PATH.
set -eu
. "$(dirname "$0")/helpers.sh"

# The indented lines under "Running it" are all commands, but for the sample of a page's top.
sed -n '/^## Running it/,/^## /{/^    ==/d;s/^    //p;}' "$(dirname "$0")/../README.md" > steps.sh

# The program is already built, so this only puts it where the steps ask for it.
stet() {
  test "$*" = "build -o $3"
  mkdir -p "$(dirname "$3")"
  cp "$PROGRAM" "$3"
}

mkdir path elsewhere
for name in cmp cp dirname grep mkdir sed; do ln -s "$(command -v "$name")" path; done
PATH=$PWD/path
. ./steps.sh

# Each page 2 that the examples printed has commands that can be pasted, in any folder.
cd elsewhere
booklets=$(grep -l '^TO PRINT THIS' ../*.txt)
for booklet in $booklets; do
  paste_from 'TO PRINT THIS' "$booklet" > again.txt
  sed '/Page 3$/q' "$booklet" > opening.txt
  sed '/Page 3$/q' again.txt | cmp - opening.txt
done

weeks=$(grep -l '^TO PRINT NEXT' ../*.txt)
for booklet in $weeks; do
  week=$(sed -n '2s/^== Week \([0-9]*\),.*/\1/p' "$booklet")
  paste_from 'TO PRINT NEXT' "$booklet" > next.txt
  grep -q "^== Week $((week + 1))," next.txt
done
