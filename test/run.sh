#!/bin/sh
# Tries the built program, $PROGRAM.
set -e

printf 'preview e5\ne5\nquit\n' | "$PROGRAM" --deal 1 > out
grep -qF 'Preview of aqua on e5: 2 points' out
grep -qF 'plays aqua on e5: 2 points' out
