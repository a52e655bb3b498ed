#!/bin/sh
# Whole sessions with undo, history, saved games and levels, through the built program, $PROGRAM.
set -e
. "$(dirname "$0")/helpers.sh"

# check CHECKSUM TYPED OPTION...
# Standard input has the lines to expect after the opening three, without the pictures or the
# standings. CHECKSUM covers all that's printed.
check() {
  checksum=$1
  typed=$2
  shift 2
  printf "$typed" | "$PROGRAM" "$@" > out
  awk 'NR <= 3 { next } $0 == "" { skip = 21 } skip-- <= 0 && !/ tube /' out > words
  diff - words
  test "$(cksum < out)" = "$checksum"
}

# Undo and history against the computer.
check '2526412633 12270' 'undo\nhistory\ne5\nc1\nhistory\nundo\nu\nundo\ne5\nc1\nquit\n' \
  --deal 3 <<'END'
Player, turn 1 of 12: where does your aqua [] go?
There's no move to take back.
Player, turn 1 of 12: where does your aqua [] go?
No moves yet.
Player, turn 1 of 12: where does your aqua [] go?
Player plays aqua on e5: 2 points
  ring e5 +2
Computer plays ruby on a1: 2 points
  ring a1 +2
Player, turn 2 of 12: where does your ruby () go?
Player plays ruby on c1: 0 points
Computer plays ruby on b1: 11 points
  ring a1 b1 c1 +6, row a1 b1 c1 +3, row a1 b1 +2
Player, turn 3 of 12: where does your ruby () go?
1. Player plays aqua on e5: 2 points (2 to 0)
2. Computer plays ruby on a1: 2 points (2 to 2)
3. Player plays ruby on c1: 0 points (2 to 2)
4. Computer plays ruby on b1: 11 points (2 to 13)
Player, turn 3 of 12: where does your ruby () go?
Computer takes back ruby on b1
Player takes back ruby on c1
Player, turn 2 of 12: where does your ruby () go?
Computer takes back ruby on a1
Player takes back aqua on e5
Player, turn 1 of 12: where does your aqua [] go?
There's no move to take back.
Player, turn 1 of 12: where does your aqua [] go?
Player plays aqua on e5: 2 points
  ring e5 +2
Computer plays ruby on a1: 2 points
  ring a1 +2
Player, turn 2 of 12: where does your ruby () go?
Player plays ruby on c1: 0 points
Computer plays ruby on b1: 11 points
  ring a1 b1 c1 +6, row a1 b1 c1 +3, row a1 b1 +2
Player, turn 3 of 12: where does your ruby () go?
The game is left unfinished.
END

# Two people take back tumbles.
check '2812624476 13406' 'h2\ni1\nturn bottom\nundo\nturn left\nundo\nturn bottom\nhistory\n' \
  --deal 11 --second human --game two.txt <<'END'
Player 1, turn 1 of 12: where does your ruby () go?
Player 1 plays ruby on h2: 0 points
Player 2, turn 1 of 12: where does your ruby () go?
Player 2 plays ruby on i1: 2 points
  ring i1 +2
Player 1, turn 2 of 12: where does your ruby () go?
Player 1 plays a tumble to the bottom: 2 points
  row h1 i1 +2
Player 2, turn 2 of 12: where does your ruby () go?
Player 1 takes back a tumble to the bottom
Player 1, turn 2 of 12: where does your ruby () go?
Player 1 plays a tumble to the left: 0 points
Player 2, turn 2 of 12: where does your ruby () go?
Player 1 takes back a tumble to the left
Player 1, turn 2 of 12: where does your ruby () go?
Player 1 plays a tumble to the bottom: 2 points
  row h1 i1 +2
Player 2, turn 2 of 12: where does your ruby () go?
1. Player 1 plays ruby on h2: 0 points (0 to 0)
2. Player 2 plays ruby on i1: 2 points (0 to 2)
3. Player 1 plays a tumble to the bottom: 2 points (2 to 2)
Player 2, turn 2 of 12: where does your ruby () go?
The game is left unfinished.
END

# An option disagrees with that game.
is_refused '--second' --game two.txt --deal 11 --second computer

# Saving in the middle of a game.
printf 'Buy more beads.\n' > notes.txt
check '4058867686 8747' 'undo\ne3\nsave notes.txt\nsave old/Mine.txt\nSAVE Mine.txt\nd2\ng2\nundo\nquit\n' \
  --deal 7 --first computer --second human --level hard <<'END'
Computer plays ruby on e5: 2 points
  ring e5 +2
Player, turn 1 of 12: where does your ruby () go?
There's no move to take back.
Player, turn 1 of 12: where does your ruby () go?
Player plays ruby on e3: 0 points
Computer plays gold on a1: 2 points
  ring a1 +2
Player, turn 2 of 12: where does your aqua [] go?
Can't save to notes.txt.
Player, turn 2 of 12: where does your aqua [] go?
Can't save to old/Mine.txt.
Player, turn 2 of 12: where does your aqua [] go?
Saving to Mine.txt.
Player, turn 2 of 12: where does your aqua [] go?
Player plays aqua on d2: 0 points
Computer plays ruby on e4: 2 points
  row e4 e5 +2
Player, turn 3 of 12: where does your ruby () go?
Player plays ruby on g2: 0 points
Computer plays ruby on f4: 9 points
  ring e4 f4 e5 +6, row e4 f4 e5 +3
Player, turn 4 of 12: where does your aqua [] go?
Computer takes back ruby on f4
Player takes back ruby on g2
Player, turn 3 of 12: where does your ruby () go?
The game is left unfinished.
END
test "$(cat notes.txt)" = 'Buy more beads.'

# That game resumes, with its hint, and undo reaches back to its first move.
check '708005519 10498' 'history\nhint\nf2\nundo\nundo\nundo\nundo\ne3\n' \
  --game Mine.txt --level hard <<'END'
Resumed after 5 moves.
Player, turn 3 of 12: where does your ruby () go?
1. Computer plays ruby on e5: 2 points (2 to 0)
2. Player plays ruby on e3: 0 points (2 to 0)
3. Computer plays gold on a1: 2 points (4 to 0)
4. Player plays aqua on d2: 0 points (4 to 0)
5. Computer plays ruby on e4: 2 points (6 to 0)
Player, turn 3 of 12: where does your ruby () go?
Try f4: 9 points
  ring e4 f4 e5 +6, row e4 f4 e5 +3
Player, turn 3 of 12: where does your ruby () go?
Player plays ruby on f2: 0 points
Computer plays ruby on f4: 9 points
  ring e4 f4 e5 +6, row e4 f4 e5 +3
Player, turn 4 of 12: where does your aqua [] go?
Computer takes back ruby on f4
Player takes back ruby on f2
Player, turn 3 of 12: where does your ruby () go?
Computer takes back ruby on e4
Player takes back aqua on d2
Player, turn 2 of 12: where does your aqua [] go?
Computer takes back gold on a1
Player takes back ruby on e3
Player, turn 1 of 12: where does your ruby () go?
There's no move to take back.
Player, turn 1 of 12: where does your ruby () go?
Player plays ruby on e3: 0 points
Computer plays gold on a1: 2 points
  ring a1 +2
Player, turn 2 of 12: where does your aqua [] go?
The game is left unfinished.
END

# A file that a person wrote.
printf 'Deal 3\r\nfirst  human\r\nsecond COMPUTER\r\nlevel easy\r\n\r\nE3\r\n d1 \r\nc1' > hand.txt
check '2594932836 5372' 'history\nundo\nundo\n' \
  --game hand.txt <<'END'
Resumed after 3 moves.
Computer plays ruby on e1: 6 points
  ring c1 d1 e1 +6
Player, turn 3 of 12: where does your ruby () go?
1. Player plays aqua on e3: 0 points (0 to 0)
2. Computer plays ruby on d1: 0 points (0 to 0)
3. Player plays ruby on c1: 0 points (0 to 0)
4. Computer plays ruby on e1: 6 points (0 to 6)
Player, turn 3 of 12: where does your ruby () go?
Computer takes back ruby on e1
Player takes back ruby on c1
Player, turn 2 of 12: where does your ruby () go?
Computer takes back ruby on d1
Player takes back aqua on e3
Player, turn 1 of 12: where does your aqua [] go?
The game is left unfinished.
END

# A file with a refused move.
printf 'deal 3\nfirst human\nsecond human\nlevel normal\n\ne3\nd2\nturn bottom\nf3\nturn left\nz9\n' > bad.txt
is_refused 'line 10' --game bad.txt

# Studying a finished game.
printf '%s\n' 'deal 5' 'first human' 'second human' 'level normal' \
  e5 i1 a1 b1 h2 c1 b2 d3 f1 c2 h1 c3 'turn bottom' d2 e2 f2 g1 e1 e4 f4 e3 d4 g2 g3 > done.txt
check '2631518475 6060' 'e3\nhint\nhistory\nundo\ng3\nhistory\n' \
  --game done.txt <<'END'
Resumed after 24 moves.
Player 1    22
Player 2    25
Player 2 wins, 25 to 22.
Type undo, history or quit.
The game is over.
Type undo, history or quit.
The game is over.
Type undo, history or quit.
1. Player 1 plays ruby on e5: 2 points (2 to 0)
2. Player 2 plays gold on i1: 2 points (2 to 2)
3. Player 1 plays ruby on a1: 2 points (4 to 2)
4. Player 2 plays ruby on b1: 2 points (4 to 4)
5. Player 1 plays aqua on h2: 0 points (4 to 4)
6. Player 2 plays ruby on c1: 9 points (4 to 13)
7. Player 1 plays ruby on b2: 12 points (16 to 13)
8. Player 2 plays aqua on d3: 0 points (16 to 13)
9. Player 1 plays aqua on f1: 0 points (16 to 13)
10. Player 2 plays ruby on c2: 8 points (16 to 21)
11. Player 1 plays gold on h1: 2 points (18 to 21)
12. Player 2 plays aqua on c3: 0 points (18 to 21)
13. Player 1 plays a tumble to the bottom: 0 points (18 to 21)
14. Player 2 plays ruby on d2: 4 points (18 to 25)
15. Player 1 plays ruby on e2: 4 points (22 to 25)
16. Player 2 plays aqua on f2: 0 points (22 to 25)
17. Player 1 plays ruby on g1: 0 points (22 to 25)
18. Player 2 plays ruby on e1: 0 points (22 to 25)
19. Player 1 plays aqua on e4: 0 points (22 to 25)
20. Player 2 plays aqua on f4: 0 points (22 to 25)
21. Player 1 plays gold on e3: 0 points (22 to 25)
22. Player 2 plays gold on d4: 0 points (22 to 25)
23. Player 1 plays aqua on g2: 0 points (22 to 25)
24. Player 2 plays ruby on g3: 0 points (22 to 25)
Type undo, history or quit.
Player 2 takes back ruby on g3
Player 2, turn 12 of 12: where does your ruby () go?
Player 2 plays ruby on g3: 0 points
Player 1    22
Player 2    25
Player 2 wins, 25 to 22.
END

# Naming and setting the level.
check '96382661 2276' 'level\nlevel easy\nlevel\n  LEVEL   Hard \nlevel hard\nLevel\nhistory\nquit\n' \
  --deal 3 <<'END'
Player, turn 1 of 12: where does your aqua [] go?
The level is normal.
Player, turn 1 of 12: where does your aqua [] go?
The level is now easy.
Player, turn 1 of 12: where does your aqua [] go?
The level is easy.
Player, turn 1 of 12: where does your aqua [] go?
The level is now hard.
Player, turn 1 of 12: where does your aqua [] go?
The level is now hard.
Player, turn 1 of 12: where does your aqua [] go?
The level is hard.
Player, turn 1 of 12: where does your aqua [] go?
No moves yet.
Player, turn 1 of 12: where does your aqua [] go?
The game is left unfinished.
END

# A change of level before the first move.
check '338326460 5473' 'level easy\nb1\nd1\nhistory\nquit\n' \
  --deal 2 <<'END'
Player, turn 1 of 12: where does your ruby () go?
The level is now easy.
Player, turn 1 of 12: where does your ruby () go?
Player plays ruby on b1: 0 points
Computer plays ruby on a1: 4 points
  ring a1 +2, row a1 b1 +2
Player, turn 2 of 12: where does your ruby () go?
Player plays ruby on d1: 0 points
Computer plays ruby on c1: 13 points
  ring a1 b1 c1 +6, row a1 b1 c1 +3, row a1 b1 c1 d1 +4
Player, turn 3 of 12: where does your gold <> go?
1. Player plays ruby on b1: 0 points (0 to 0)
2. Computer plays ruby on a1: 4 points (0 to 4)
3. Player plays ruby on d1: 0 points (0 to 4)
4. Computer plays ruby on c1: 13 points (0 to 17)
Player, turn 3 of 12: where does your gold <> go?
The game is left unfinished.
END

# A harder opponent in the middle of a game.
check '2138630981 7213' 'c2\ne1\nlevel\nlevel hard\nh2\nhistory\nquit\n' \
  --deal 7 --level easy <<'END'
Player, turn 1 of 12: where does your ruby () go?
Player plays ruby on c2: 0 points
Computer plays ruby on e5: 2 points
  ring e5 +2
Player, turn 2 of 12: where does your gold <> go?
Player plays gold on e1: 0 points
Computer plays aqua on a1: 2 points
  ring a1 +2
Player, turn 3 of 12: where does your ruby () go?
The level is easy.
Player, turn 3 of 12: where does your ruby () go?
The level is now hard.
Player, turn 3 of 12: where does your ruby () go?
Player plays ruby on h2: 0 points
Computer plays ruby on e2: 0 points
Player, turn 4 of 12: where does your ruby () go?
1. Player plays ruby on c2: 0 points (0 to 0)
2. Computer plays ruby on e5: 2 points (0 to 2)
3. Player plays gold on e1: 0 points (0 to 2)
4. Computer plays aqua on a1: 2 points (0 to 4)
5. Player plays ruby on h2: 0 points (0 to 4)
6. Computer plays ruby on e2: 0 points (0 to 4)
Player, turn 4 of 12: where does your ruby () go?
The game is left unfinished.
END

# A gentler one.
check '1299973103 5427' 'b1\nlevel easy\nd1\nhistory\nquit\n' \
  --deal 2 <<'END'
Player, turn 1 of 12: where does your ruby () go?
Player plays ruby on b1: 0 points
Computer plays ruby on e5: 2 points
  ring e5 +2
Player, turn 2 of 12: where does your ruby () go?
The level is now easy.
Player, turn 2 of 12: where does your ruby () go?
Player plays ruby on d1: 0 points
Computer plays ruby on a1: 4 points
  ring a1 +2, row a1 b1 +2
Player, turn 3 of 12: where does your gold <> go?
1. Player plays ruby on b1: 0 points (0 to 0)
2. Computer plays ruby on e5: 2 points (0 to 2)
3. Player plays ruby on d1: 0 points (0 to 2)
4. Computer plays ruby on a1: 4 points (0 to 6)
Player, turn 3 of 12: where does your gold <> go?
The game is left unfinished.
END

# Levels that don't exist.
check '38420013 7047' 'c2\ne1\nlevel expert\nlevel easy hard\nlevel 2\nlevel\nh2\nquit\n' \
  --deal 7 <<'END'
Player, turn 1 of 12: where does your ruby () go?
Player plays ruby on c2: 0 points
Computer plays ruby on e5: 2 points
  ring e5 +2
Player, turn 2 of 12: where does your gold <> go?
Player plays gold on e1: 0 points
Computer plays aqua on a1: 2 points
  ring a1 +2
Player, turn 3 of 12: where does your ruby () go?
Choose easy, normal or hard.
Player, turn 3 of 12: where does your ruby () go?
Choose easy, normal or hard.
Player, turn 3 of 12: where does your ruby () go?
Choose easy, normal or hard.
Player, turn 3 of 12: where does your ruby () go?
The level is normal.
Player, turn 3 of 12: where does your ruby () go?
Player plays ruby on h2: 0 points
Computer plays ruby on d1: 0 points
Player, turn 4 of 12: where does your ruby () go?
The game is left unfinished.
END

# Two people have no level.
check '3304541404 3759' 'level\ne5\nlevel easy\nlevel expert\nhistory\nquit\n' \
  --deal 3 --second human --level hard <<'END'
Player 1, turn 1 of 12: where does your aqua [] go?
The computer isn't playing.
Player 1, turn 1 of 12: where does your aqua [] go?
Player 1 plays aqua on e5: 2 points
  ring e5 +2
Player 2, turn 1 of 12: where does your ruby () go?
The computer isn't playing.
Player 2, turn 1 of 12: where does your ruby () go?
The computer isn't playing.
Player 2, turn 1 of 12: where does your ruby () go?
1. Player 1 plays aqua on e5: 2 points (2 to 0)
Player 2, turn 1 of 12: where does your ruby () go?
The game is left unfinished.
END

# A hint stays the same at any level.
check '2625683741 4061' 'hint\nlevel easy\nhint\nlevel normal\ne3\nlevel\nhistory\nquit\n' \
  --deal 10 --first computer --second human --level hard <<'END'
Computer plays gold on a1: 2 points
  ring a1 +2
Player, turn 1 of 12: where does your ruby () go?
Try i1: 2 points
  ring i1 +2
Player, turn 1 of 12: where does your ruby () go?
The level is now easy.
Player, turn 1 of 12: where does your ruby () go?
Try i1: 2 points
  ring i1 +2
Player, turn 1 of 12: where does your ruby () go?
The level is now normal.
Player, turn 1 of 12: where does your ruby () go?
Player plays ruby on e3: 0 points
Computer plays ruby on i1: 2 points
  ring i1 +2
Player, turn 2 of 12: where does your ruby () go?
The level is normal.
Player, turn 2 of 12: where does your ruby () go?
1. Computer plays gold on a1: 2 points (2 to 0)
2. Player plays ruby on e3: 0 points (2 to 0)
3. Computer plays ruby on i1: 2 points (4 to 0)
Player, turn 2 of 12: where does your ruby () go?
The game is left unfinished.
END

# Options that disagree with a game whose level was changed.
check '1635917297 3519' 'e3\nlevel easy\nquit\n' \
  --deal 3 --level hard --game m.txt <<'END'
Player, turn 1 of 12: where does your aqua [] go?
Player plays aqua on e3: 0 points
Computer plays ruby on i1: 2 points
  ring i1 +2
Player, turn 2 of 12: where does your ruby () go?
The level is now easy.
Player, turn 2 of 12: where does your ruby () go?
The game is left unfinished.
END
is_refused 'has level easy' --deal 3 --level hard --game m.txt
is_refused '--deal and --level' --level normal --first human --deal 4 --game m.txt
check '2408137711 2014' 'level\nhistory\nquit\n' \
  --deal 3 --game m.txt <<'END'
Resumed after 2 moves.
Player, turn 2 of 12: where does your ruby () go?
The level is easy.
Player, turn 2 of 12: where does your ruby () go?
1. Player plays aqua on e3: 0 points (0 to 0)
2. Computer plays ruby on i1: 2 points (0 to 2)
Player, turn 2 of 12: where does your ruby () go?
The game is left unfinished.
END

# A finished game keeps its level until a move is taken back.
printf '%s\n' 'deal 5' 'first human' 'second computer' 'level easy' \
  e5 i1 a1 b1 h2 c1 b2 d3 f1 c2 h1 c3 'turn bottom' d2 e2 f2 g1 e1 e4 f4 e3 d4 g2 g3 > done.txt
check '1382504786 1874' 'level hard\nlevel easy\nlevel expert\nlevel\nquit\n' \
  --game done.txt <<'END'
Resumed after 24 moves.
Player      22
Computer    25
Computer wins, 25 to 22.
Type undo, history or quit.
The game is over.
Type undo, history or quit.
The game is over.
Type undo, history or quit.
Choose easy, normal or hard.
Type undo, history or quit.
The level is easy.
Type undo, history or quit.
END
check '2259166599 3550' 'level normal\nundo\nlevel\nlevel hard\nlevel\nquit\n' \
  --game done.txt --level easy <<'END'
Resumed after 24 moves.
Player      22
Computer    25
Computer wins, 25 to 22.
Type undo, history or quit.
The game is over.
Type undo, history or quit.
Computer takes back ruby on g3
Player takes back aqua on g2
Player, turn 12 of 12: where does your aqua [] go?
The level is easy.
Player, turn 12 of 12: where does your aqua [] go?
The level is now hard.
Player, turn 12 of 12: where does your aqua [] go?
The level is hard.
Player, turn 12 of 12: where does your aqua [] go?
The game is left unfinished.
END

# Names that save refuses, and one that it doesn't.
check '4002793817 5603' \
  'e5\nsave caf\303\251\nsave mi\033[Dne\nsave caf\357\277\275\nsave old/a\177\nsave a\302\233\nsave old/a\nc1\nquit\n' \
  --deal 3 <<'END'
Player, turn 1 of 12: where does your aqua [] go?
Player plays aqua on e5: 2 points
  ring e5 +2
Computer plays ruby on a1: 2 points
  ring a1 +2
Player, turn 2 of 12: where does your ruby () go?
Saving to café.
Player, turn 2 of 12: where does your ruby () go?
Can't save under that name.
Player, turn 2 of 12: where does your ruby () go?
Can't save under that name.
Player, turn 2 of 12: where does your ruby () go?
Can't save under that name.
Player, turn 2 of 12: where does your ruby () go?
Can't save under that name.
Player, turn 2 of 12: where does your ruby () go?
Can't save to old/a.
Player, turn 2 of 12: where does your ruby () go?
Player plays ruby on c1: 0 points
Computer plays ruby on b1: 11 points
  ring a1 b1 c1 +6, row a1 b1 c1 +3, row a1 b1 +2
Player, turn 3 of 12: where does your ruby () go?
The game is left unfinished.
END
check '2559757425 2035' 'history\nquit\n' \
  --game café <<'END'
Resumed after 4 moves.
Player, turn 3 of 12: where does your ruby () go?
1. Player plays aqua on e5: 2 points (2 to 0)
2. Computer plays ruby on a1: 2 points (2 to 2)
3. Player plays ruby on c1: 0 points (2 to 2)
4. Computer plays ruby on b1: 11 points (2 to 13)
Player, turn 3 of 12: where does your ruby () go?
The game is left unfinished.
END
