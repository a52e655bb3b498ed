#!/bin/sh
# Tries the built program, $PROGRAM.
set -e
. "$(dirname "$0")/helpers.sh"

printf 'preview e5\ne5\nquit\n' | "$PROGRAM" --deal 1 > out
grep -qF 'Preview of aqua on e5: 2 points' out
grep -qF 'plays aqua on e5: 2 points' out

# The longest run there is: the hardest computer plays both sides.
"$PROGRAM" --first computer --level hard --deal 1 > out
test "$(grep -c ' plays ' out)" = 24
tail -n 1 out | grep -qE 'wins|draw'

# A hint is the move that the hard computer opens with. In this deal, the other levels open elsewhere.
opening() {
  echo quit | "$PROGRAM" --deal 2 --first computer --second human --level "$1" > out
  sed -n 's/^Computer plays ruby on \(..\):.*/\1/p' out
}

echo hint | "$PROGRAM" --deal 2 --level easy > out
hinted=$(sed -n 's/^Try \(..\):.*/\1/p' out)
test -n "$hinted"
test "$(opening hard)" = "$hinted"
test "$(opening normal)" != "$hinted"
test "$(opening easy)" != "$hinted"

# Input that can't be read is reported, and exits with 2.
ends_in_error < .
