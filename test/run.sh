#!/bin/sh
# Tries the built program, $PROGRAM.
set -e

printf 'preview e5\ne5\nquit\n' | "$PROGRAM" --deal 1 > out
grep -qF 'Preview of aqua on e5: 2 points' out
grep -qF 'plays aqua on e5: 2 points' out

# The longest run there is: the hardest computer plays both sides.
"$PROGRAM" --first computer --level hard --deal 1 > out
test "$(grep -c ' plays ' out)" = 24
tail -n 1 out | grep -qE 'wins|draw'
