# What the scripts share. It has no #! line, so it isn't run as one of them.

# Checks that the program prints a booklet with this checksum and size, given the other arguments.
prints() {
  sum=$1
  shift
  "$PROGRAM" "$@" > printed.txt
  test "$(cksum < printed.txt)" = "$sum"
}

# Checks that the program exits with this code and an error with these words, given the other
# arguments.
exits_with() {
  expected=$1 words=$2 code=0
  shift 2
  "$PROGRAM" "$@" 2> error.txt || code=$?
  test "$code" -eq "$expected"
  grep -qF -e "$words" error.txt
}

# Runs the command that's under this heading in this booklet, as if it were pasted into the shell.
# Its lines are left in pasted.sh.
paste_from() {
  sed -n "/^$1/,/[^\\\\]\$/p" "$2" | sed 1d > pasted.sh
  . ./pasted.sh
}
