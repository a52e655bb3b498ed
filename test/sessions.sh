#!/bin/sh
# Plays whole sessions through the built program, $PROGRAM. All that a run should print is in its
# transcript, in sessions/. If an answer is meant to change, edit the lines that the failure shows.
set -e
. "$(dirname "$0")/helpers.sh"
transcripts=$(cd "$(dirname "$0")/sessions" && pwd)
top=$PWD

# session TITLE
# Moves to an empty folder. The runs under one title share their files, and see no others.
session() {
  mkdir "$top/$1"
  cd "$top/$1"
}

# prints TRANSCRIPT TYPED OPTION...
# TYPED is a format for printf. The program has to print exactly the transcript, and exit with 0.
prints() {
  transcript=$1
  typed=$2
  shift 2
  printf "$typed" | "$PROGRAM" "$@" > out || fail "$transcript: exited with $?, not 0"
  diff -u "$transcripts/$transcript.txt" out
}

# saved_game DEAL FIRST SECOND LEVEL MOVE...
saved_game() {
  printf 'deal %s\nfirst %s\nsecond %s\nlevel %s\n' "$1" "$2" "$3" "$4"
  shift 4
  printf '%s\n' "$@"
}

# finished_game FIRST SECOND LEVEL
finished_game() {
  saved_game 5 "$@" \
    e5 i1 a1 b1 h2 c1 b2 d3 f1 c2 h1 c3 'turn bottom' d2 e2 f2 g1 e1 e4 f4 e3 d4 g2 g3
}

# Playing

session 'previews, and moves that are refused'
prints play_previews_and_refusals \
  'turn left\np e5\nPlace E3\ne3\npreview e3\npreview turn right\nturn right\nz9\nd1\nturn left\n\nq\n' \
  --deal 3 --second human

session 'a tumble that scores is listed, previewed and played'
saved_game 7 human human normal c2 e1 g2 f4 b1 d1 e4 g1 d3 c1 e5 > g
prints play_scoring_tumble 'moves\npreview turn bottom\nturn bottom\nquit\n' --game g

session 'no move scores'
saved_game 9 human human normal g2 g3 d2 i1 e1 g1 a1 c3 e5 > g
prints play_nothing_scores 'm\nlook\nexit\n' --game g

session 'a draw ends the program'
saved_game 45 human human normal a1 b1 c1 d1 e1 f1 g1 h1 i1 b2 c2 d2 e2 f2 g2 h2 c3 d3 e3 f3 g3 d4 > g
prints play_to_a_draw 'e4\nf4\nhistory\n' --game g

session 'a game in color'
prints play_in_color 'e5\nc1\nquit\n' --deal 3 --second human --color always

# Undo and history

session 'undo and history against the computer'
prints undo_against_computer 'undo\nhistory\ne5\nc1\nhistory\nundo\nu\nundo\ne5\nc1\nquit\n' --deal 3

session 'two people take back tumbles, and then an option disagrees with their game'
prints undo_tumbles 'h2\ni1\nturn bottom\nundo\nturn left\nundo\nturn bottom\nhistory\n' \
  --deal 11 --second human --game two.txt
is_refused '--second' --game two.txt --deal 11 --second computer

# The level

session 'naming and setting the level'
prints level_named_and_set \
  'level\nlevel easy\nlevel\n  LEVEL   Hard \nlevel hard\nLevel\nhistory\nquit\n' --deal 3

session 'a change of level before the first move'
prints level_before_first_move 'level easy\nb1\nd1\nhistory\nquit\n' --deal 2

session 'a harder opponent in the middle of a game'
prints level_raised 'c2\ne1\nlevel\nlevel hard\nh2\nhistory\nquit\n' --deal 7 --level easy

session 'a gentler opponent in the middle of a game'
prints level_lowered 'b1\nlevel easy\nd1\nhistory\nquit\n' --deal 2

session 'levels that do not exist'
prints level_unknown 'c2\ne1\nlevel expert\nlevel easy hard\nlevel 2\nlevel\nh2\nquit\n' --deal 7

session 'two people have no level'
prints level_between_people 'level\ne5\nlevel easy\nlevel expert\nhistory\nquit\n' \
  --deal 3 --second human --level hard

session 'a hint stays the same at any level'
prints level_and_hints 'hint\nlevel easy\nhint\nlevel normal\ne3\nlevel\nhistory\nquit\n' \
  --deal 10 --first computer --second human --level hard

session 'a change of level is saved, and the options have to agree with it'
prints level_saved 'e3\nlevel easy\nquit\n' --deal 3 --level hard --game m.txt
is_refused 'has level easy' --deal 3 --level hard --game m.txt
is_refused '--deal and --level' --level normal --first human --deal 4 --game m.txt
prints level_resumed 'level\nhistory\nquit\n' --deal 3 --game m.txt

# Saving and resuming

session 'a game is saved midway, and resumes with its hint and all its moves to undo'
printf 'Buy more beads.\n' > notes.txt
prints save_in_mid_game \
  'undo\ne3\nsave notes.txt\nsave old/Mine.txt\nSAVE Mine.txt\nd2\ng2\nundo\nquit\n' \
  --deal 7 --first computer --second human --level hard
printf 'Buy more beads.\n' | diff -u - notes.txt
prints resume_after_save 'history\nhint\nf2\nundo\nundo\nundo\nundo\ne3\n' --game Mine.txt --level hard

session 'save refuses some names, and the one that it takes can be resumed'
prints save_names \
  'e5\nsave caf\303\251\nsave mi\033[Dne\nsave caf\357\277\275\nsave old/a\177\nsave a\302\233\nsave old/a\nc1\nquit\n' \
  --deal 3
prints resume_accented_name 'history\nquit\n' --game café

session 'a file that a person wrote'
printf 'Deal 3\r\nfirst  human\r\nsecond COMPUTER\r\nlevel easy\r\n\r\nE3\r\n d1 \r\nc1' > hand.txt
prints resume_handwritten 'history\nundo\nundo\n' --game hand.txt

session 'a file with a refused move'
printf 'deal 3\nfirst human\nsecond human\nlevel normal\n\ne3\nd2\nturn bottom\nf3\nturn left\nz9\n' > bad.txt
is_refused 'line 10' --game bad.txt

session 'the computer makes the move that was due, and help is printed'
saved_game 3 human computer normal e5 > g
prints resume_and_help 'help\nquit\n' --game g

session 'two computers finish their game'
saved_game 7 computer computer normal \
  e5 a1 i1 g3 h2 e2 b1 c3 b2 c1 c2 d2 d1 f2 g1 h1 'turn bottom' e4 f4 'turn left' g3 > g
prints resume_two_computers '' --game g

session 'all four options disagree with the file'
saved_game 3 human computer easy e3 i1 > g
held='deal 3 and first human and second computer and level easy'
options='--deal and --first and --second and --level'
is_refused "the saved game has $held. To resume it, leave out $options." \
  --level hard --second human --first computer --deal 4 --game g

# Study

session 'studying a finished game'
finished_game human human normal > done.txt
prints study_and_undo 'e3\nhint\nhistory\nundo\ng3\nhistory\n' --game done.txt

session 'a finished game keeps its level until a move is taken back'
finished_game human computer easy > done.txt
prints study_keeps_level 'level hard\nlevel easy\nlevel expert\nlevel\nquit\n' --game done.txt
prints study_level_after_undo 'level normal\nundo\nlevel\nlevel hard\nlevel\nquit\n' \
  --game done.txt --level easy
