# Beads Among Three Mirrors

A placement game inside a kaleidoscope, for the terminal. Two players take turns putting colored
beads in one small triangle, and three mirrors repeat it across the picture. Rings and rows score
wherever they appear, so a bead beside a mirror can complete a shape with itself.

               .   .   .   .   .   .   .   .   .   .   .  @@   .   .
             .   .   .   .   .   .   .   .   .   .   .  @@  @@   .   .
             .   .   .   .   .   .   .  ##   .   .   .  @@  @@  @@   .
           .   .   .   .   .   .   .  ##  ##   .   .   .  @@  @@  @@   .
           .   .   .   .   .   .   .  ##/\##   .   .   .  @@  @@  @@   .
         .   .   .   .   .   .   .   . /##\  .   .   .  @@  @@  @@   .   .
         .   .   .   .   .   .   .   ./ e4 \ .   .   .  @@  @@   .   .   .
       .   .   .   .   .   .   .   . /d4  f4\  .   .   .  @@   .   .   .   .
       .   .   .   .   .   .   .   ./ d3  f3 \ .   .   .   .   .   .   .   .
     .   .   .   .   .   .   .   . /c3  e3  g3\  .   .   .   .   .   .   .   .
     .   .   .   .   .   .  @@   ./ c2  e2  g2 \ .   .   .   .   .   .   .   .
       .   .   .   .   .  @@  @@ /b2  d2  f2  h2\  .   .   .   .   .   .   .
       .  ##   .   .   .  @@  @@/ @@  d1  f1  h1 \ .   .   .   .   .  ##   .
        ##  ##   .   .   .  @@ /@@__@@__e1__g1__i1\  .   .   .   .  ##  ##
        ##  ##   .   .   .  @@  @@  @@   .   .   .   .   .   .   .  ##  ##
          ##   .   .   .  @@  @@  @@   .   .   .   .   .   .   .   .  ##
           .   .   .   .  @@  @@   .   .   .   .   .   .   .   .   .   .
             .   .   .   .  @@   .   .   .   .   .   .   .   .   .   .
             .   .   .   .   .   .   .   .   .   .   .   .   .   .   .
               .   .   .   .   .   .   .   .   .   .   .   .   .   .
    Player plays ruby on c1: 0 points
    Computer plays ruby on b1: 11 points
      ring a1 b1 c1 +6, row a1 b1 c1 +3, row a1 b1 +2
    Player       2   tube ready    () <> <> () [] () () () [] []
    Computer    13   tube ready    () () () <> [] () [] <> [] []
    Player, turn 3 of 12: where does your ruby () go?

## Running it

    stet build
    tmp/main                            # play the computer
    tmp/main --level easy               # or normal, or hard
    tmp/main --second human             # two people
    tmp/main --first computer           # watch the computer play itself
    tmp/main --deal 3                   # type e5 and then c1 to get the picture above
    tmp/main --game mine.txt            # keep the game in a file, or resume the one that's there

Type a cell's name, such as `e3`, or `turn left`, `turn right` or `turn bottom`. Put `preview` before
a move to see its picture and points first. There are also `moves`, `hint`, `look`, `help` and `quit`.

`undo` (or `u`) takes back the latest move by a person, with any reply by the computer, and can be
repeated. `history` lists the moves that stand, with the scores after each.

`level` names the computer's level, and `level easy`, `level normal` or `level hard` changes it from
its next move on. That costs no turn, and `undo` doesn't take it back. The level of a finished game
can't be changed.

## Saved games
Start with `--game FILE`, or type `save NAME` to make a new file in the current folder. The file is
then written after each move, undo or change of level, and `--game FILE` resumes it at the level that
was set last. A finished game resumes for study, with `undo` and `history`. You can write one by
hand, as four settings and then the moves:

    deal 3
    first human
    second computer
    level normal
    e5
    a1

If a write fails, or something else has changed the file, the game says `Can't save to NAME.` and
goes on. You can then `save` under another name. If that happens on the last move, the game stays open
for study, so that you still can.

`save` refuses a name that isn't UTF-8, or has U+FFFD or a control character. On a failing disk, a
`save` that's refused may leave a whole file behind, which isn't kept up to date. `--game` refuses a
link that leads out of the current folder, so give the file's real path.

A file is judged by its contents, so another run's move that's already been taken back isn't noticed.

## The rules
- Each player has a string of 12 beads, in plain view: 6 ruby `()`, 4 aqua `[]` and 2 gold `<>`.
  On a turn, you place the first bead of your string in an empty cell.
- A **ring** is six beads of one color around a point, and a **row** is five that zigzag parallel to
  a mirror. Whoever completes one scores it: 2 for each real bead in a ring, and 1 in a row. A shape
  and all its mirror copies score once.
- Beads in a shape are set (`@@`, `##`, `$$`). Once a game, in place of a bead, you may **turn the
  tube**. The loose beads fall straight toward one mirror, and you score any shapes that they make.
- After 12 turns each, the higher score wins.

## What's proved
The proofs are about the game inside the program. Three things are only tested, for every rule below:
that what you type is read as the right command or option, that what's printed is right, and that the
program doesn't crash or hang.

- **Reflections.** A spot's image in a mirror is where a real mirror would put it. Each spot in the
  view shows the cell that it's a reflection of, which the build checks spot by spot.
- **Shapes.** A shape is complete exactly when its cells hold one color, and is worth 2 for each
  real bead in a ring and 1 in a row. A bead is set exactly when it's in a complete shape. The build
  checks that every ring and row in the picture is known to the game, that mirror copies count as one
  shape, and that nothing else counts as a shape.
- **Scoring once.** A move scores exactly the shapes that it completes. The two scores always add up
  to the points of the complete shapes, and no move breaks a shape or takes a point away.
- **Placing.** A placement puts the mover's next bead in the named cell, leaves every other cell
  alone, and uses up that one bead. It's only tested that a dealt string has the right beads.
- **Previews.** A move leaves the board that its preview gave, and adds exactly the previewed points
  to the mover's score, and none to the other's.
- **The tube.** Nobody turns it twice, and turning it uses no bead. A tumble keeps the number of
  beads of each color, and leaves set beads in place. That the loose ones fall, and where they land,
  is only tested.
- **Turns.** Turns alternate, and the game ends exactly when both players have had 12. Until then
  the player to move has a move, and may take any empty cell. It's only tested that `moves`, `hint`
  and the computer consider every allowed move.
- **Typed moves.** An allowed move that you type is played, takes one turn, and earns its previewed
  points. The computer takes each of its own turns and none of yours. Only quitting ends a game early.
- **Refusals.** A move is refused only if the game is over, the cell is taken, the player has turned
  the tube already, or the tumble would change nothing. Only an allowed move or an undo changes the
  position, the history or the random numbers that break the computer's ties.
- **The level.** A `level` command costs no turn, adds nothing to the history, and changes no bead,
  tube or score. If the computer is playing and the game isn't over, it sets the level that you name.
  Nothing else changes the level, not even `undo`. Changing it before anyone has moved gives the same
  settings, position and random numbers as starting at that level. That the rest of the game is the
  same is only tested.
- **Undo.** It takes back the latest move by a person and the computer's replies, and nothing else.
  The game is then as it was before that move, apart from the level. If no person has moved, it takes
  nothing back.
- **Going on the same.** The same deal, players and moves give the same position and random numbers,
  whether you got there by undos, by resuming or by playing straight through, and at whatever levels.
  A game resumes with just the settings and moves that were read. It's only tested that hints are then
  the same, and that replies are too at the same level.
- **History.** It holds the moves that lead from the deal to the position. Each player's points in it
  add up to their score, now and after every earlier move.
- **Files.** A file is only ever written by a library call that puts the whole of it in place at once.
  Once a game is over, no command rewrites its file without taking a move back. While a write is known
  to have failed, you get a prompt until you quit, even after the last move. The rest of saving is
  only tested:
  - A write that fails is noticed and reported, and saving recovers afterward. It doesn't if the write
    reached the file and the file couldn't be read back, so then `save` under another name.
  - The file is written after each move, undo or change of level, and reads back as it was written.
  - Resuming leaves the file alone, unless it's the computer's turn, when its move is saved.
  - A save survives a kill, a power cut or a failing disk.
  - `save` never replaces a file, and a file that it makes has exactly the name that you typed.
  - Once a write finds that something else has changed the file, it's left alone, whatever you type.
    But another program's change in the instant before a write can be missed, and so can another run's
    save of the very same game in the instant after a disk error.
  - No file is touched without `--game` or `save`.
- **The winner.** The leader is whoever has the higher score, and nobody if the scores are equal.

How well the computer plays is only tested, against a search that skips nothing, and against perfect
play over the last six moves. Its moves go through the same rules as a person's, so each is checked as
it's played.
