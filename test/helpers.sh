# What the scripts share. Each helper runs the built program, $PROGRAM, and leaves what it printed in
# the files out and errors.

# fail MESSAGE
fail() {
  echo "$1" >&2
  exit 1
}

# ends_in_error OPTION...
# The program has to exit with 2, and say why on standard error.
ends_in_error() {
  status=0
  "$PROGRAM" "$@" > out 2> errors || status=$?
  test "$status" = 2 || fail "beads $*: exited with $status, not 2"
  grep -q '^beads: ' errors || fail "beads $*: no line begins 'beads: ' in: $(cat errors)"
}

# is_refused WORDS OPTION...
# The program has to end in an error that has WORDS in it, before it prints or answers anything.
is_refused() {
  words=$1
  shift
  echo history | ends_in_error "$@"
  test ! -s out || fail "beads $*: was refused, but printed: $(cat out)"
  grep -qF -e "$words" errors || fail "beads $*: '$words' isn't in: $(cat errors)"
}
