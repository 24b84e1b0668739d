#!/bin/sh
# Follows README.md as a tutor would, in a shell that has no mirrors on its PATH.
set -eu

# The steps are the first indented lines under "Running it".
sed -n '/^## Running it/,/^## /p' "$(dirname "$0")/../README.md" |
  awk 'sub(/^    /, "") { print; found = 1; next } found { exit }' > steps.sh

# The program is already built, so this only puts it where the steps ask for it.
stet() {
  test "$*" = "build -o $3"
  mkdir -p "$(dirname "$3")"
  cp "$PROGRAM" "$3"
}

mkdir path
for name in cp dirname grep mkdir sed; do ln -s "$(command -v "$name")" path; done
PATH=$PWD/path
. ./steps.sh

sed -n "/^TO PRINT NEXT WEEK'S BOOKLET/{n;p;}" > next.sh <<END
$("$PROGRAM" --seed 7 --week 1)
END
. ./next.sh > next.txt
grep -q '^== Week 2, seed 7 =' next.txt
