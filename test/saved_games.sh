#!/bin/sh
# Tries saved games on a real disk, with the built program, $PROGRAM.
set -e
. "$(dirname "$0")/helpers.sh"

# The game may be outside the current folder, and a link to it stays a link.
mkdir here
(cd here && echo e5 | "$PROGRAM" --deal 3 --game ../game > ../out)
ln -s game link
echo c1 | "$PROGRAM" --game link > out
test -L link
test "$(tail -n +5 game | tr '\n' ' ')" = 'e5 a1 c1 b1 '

# A link that leads out of the current folder is an error, and nothing out there is touched.
cp game before
ln -s ../game here/link
ln -s .. here/up
for path in link up/game up/new; do
  (cd here && is_refused "$path" --game "$path")
done
cmp game before
test ! -e new

# A link takes up its name, even if it leads nowhere.
ln -s nowhere broken
echo save broken | "$PROGRAM" > out
grep -qxF "Can't save to broken." out
test ! -e nowhere

# --game finds a file by the name that save was given, even with U+10FE80 in it.
name=$(printf 'caf\303\251\364\217\272\200')
printf 'e5\nsave %s\n' "$name" | "$PROGRAM" --deal 3 > out
"$PROGRAM" --game "$name" < /dev/null > out
grep -qxF 'Resumed after 2 moves.' out

mkfifo pipe
is_refused pipe --game pipe
is_refused /dev/zero --game /dev/zero

# The longest game to resume, with a million blank lines before its last move.
"$PROGRAM" --first computer --level hard --deal 1 --game whole > straight
{ head -n 27 whole; yes '' | head -n 1000000; } > padded
"$PROGRAM" --game padded > out
cmp padded whole
test "$(tail -n 20 out)" = "$(tail -n 20 straight)"
