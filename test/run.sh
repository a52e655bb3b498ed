#!/bin/sh
# Tries the built program, $PROGRAM.
set -e

"$PROGRAM" > out
grep -q e5 out
