# Beads Among Three Mirrors

A placement game inside a kaleidoscope, for the terminal. Two players take turns putting colored
beads in one small triangle, and three mirrors repeat it across the picture. Rings and rows score
wherever they appear, so a bead beside a mirror can complete a shape with itself.

               .   .   .   .   .   .   .   .   .   .   .  @@   .   .
             .   .   .   .   .   .   .   .   .   .   .  @@  @@   .   .
             .   .   .   .   .   .   .  ##   .   .   .  @@  @@  @@   .
           .   .   .   .   .   .   .  ##  ##   .   .   .  @@  @@  @@   .
           .   .   .   .   .   .   .  ##/\##   .   .   .  @@  @@  @@   .
         .   .   .   .   .   .   .   . /##\  .   .   .  @@  @@  @@   .   .
         .   .   .   .   .   .   .   ./ e4 \ .   .   .  @@  @@   .   .   .
       .   .   .   .   .   .   .   . /d4  f4\  .   .   .  @@   .   .   .   .
       .   .   .   .   .   .   .   ./ d3  f3 \ .   .   .   .   .   .   .   .
     .   .   .   .   .   .   .   . /c3  e3  g3\  .   .   .   .   .   .   .   .
     .   .   .   .   .   .  @@   ./ c2  e2  g2 \ .   .   .   .   .   .   .   .
       .   .   .   .   .  @@  @@ /b2  d2  f2  h2\  .   .   .   .   .   .   .
       .  ##   .   .   .  @@  @@/ @@  d1  f1  h1 \ .   .   .   .   .  ##   .
        ##  ##   .   .   .  @@ /@@__@@__e1__g1__i1\  .   .   .   .  ##  ##
        ##  ##   .   .   .  @@  @@  @@   .   .   .   .   .   .   .  ##  ##
          ##   .   .   .  @@  @@  @@   .   .   .   .   .   .   .   .  ##
           .   .   .   .  @@  @@   .   .   .   .   .   .   .   .   .   .
             .   .   .   .  @@   .   .   .   .   .   .   .   .   .   .
             .   .   .   .   .   .   .   .   .   .   .   .   .   .   .
               .   .   .   .   .   .   .   .   .   .   .   .   .   .
    Player plays ruby on c1: 0 points
    Computer plays ruby on b1: 11 points
      ring a1 b1 c1 +6, row a1 b1 c1 +3, row a1 b1 +2
    Player       2   tube ready    () <> <> () [] () () () [] []
    Computer    13   tube ready    () () () <> [] () [] <> [] []
    Player, turn 3 of 12: where does your ruby () go?

## Running it

    stet build
    tmp/main                            # play the computer
    tmp/main --level easy               # or normal, or hard
    tmp/main --second human             # two people
    tmp/main --first computer           # watch the computer play itself
    tmp/main --deal 3                   # type e5 and then c1 to get the picture above
    tmp/main --game mine.txt            # keep the game in a file, or resume the one that's there

Type a cell's name, such as `e3`, or `turn left`, `turn right` or `turn bottom`. Put `preview` before
a move to see its picture and points first. There are also `moves`, `hint`, `look`, `help` and `quit`.

`undo` (or `u`) takes back the latest move by a person, with any reply by the computer, and can be
repeated. `history` lists the moves that stand, with the scores after each.

`level` names the computer's level, and `level easy`, `level normal` or `level hard` changes it from
its next move on. That costs no turn, and `undo` doesn't take it back.

## Saved games
Start with `--game FILE`, or type `save NAME` to make a new file in the current folder. The file is
then written after each move, undo or change of level, and `--game FILE` resumes it at the level that
was set last. A finished game resumes for study, with `undo` and `history`. You can write one by
hand, as four settings and then the moves:

    deal 3
    first human
    second computer
    level normal
    e5
    a1

If a write fails, or something else has changed the file, the game says `Can't save to NAME.` and
goes on. You can then `save` under another name. `--game` refuses a link that leads out of the current
folder, so give the file's real path.

## The rules
- Each player has a string of 12 beads, in plain view: 6 ruby `()`, 4 aqua `[]` and 2 gold `<>`.
  On a turn, you place the first bead of your string in an empty cell.
- A **ring** is six beads of one color around a point, and a **row** is five that zigzag parallel to
  a mirror. Whoever completes one scores it: 2 for each real bead in a ring, and 1 in a row. A shape
  and all its mirror copies score once.
- Beads in a shape are set (`@@`, `##`, `$$`). Once a game, in place of a bead, you may **turn the
  tube**. The loose beads fall straight toward one mirror, and you score any shapes that they make.
- After 12 turns each, the higher score wins.

## What's proved
- **Reflections.** A spot's image in a mirror is where a real mirror would put it. Each spot in the
  view shows the cell that it's a reflection of, which the build checks spot by spot. It's only
  tested that the printed text has the right bead at each spot.
- **Shapes.** A shape is complete exactly when its cells hold one color, and is worth 2 for each
  real bead in a ring and 1 in a row. A bead is set exactly when it's in a complete shape. The build
  finds every ring and row in and around the view by measuring the picture, and checks that each
  family of mirror copies is one entry in the list of shapes, and that the list has nothing else.
- **Scoring once.** A move scores exactly the shapes that it completes. The two scores always add up
  to the points of the complete shapes, no move breaks a shape, and nobody loses a point.
- **Placing.** A placement puts the mover's next bead in the named cell, leaves every other cell
  alone, and uses up that one bead. It's only tested that a dealt string has the right beads.
- **Previews.** A move leaves the board that its preview gave, and adds exactly the previewed points
  to the mover's score, and none to the other's. Printing them is only tested.
- **The tube.** Nobody turns it twice, and turning it uses no bead. A tumble keeps the number of
  beads of each color, and leaves set beads in place. That the loose ones fall, and where they land,
  is only tested, against a model that drops them a step at a time.
- **Turns.** Turns alternate, and the game ends exactly when both players have had 12. Until then
  the player to move has a move, and may take any empty cell. The game's list of moves holds exactly
  the ones that are allowed. That `moves`, `hint` and the computer go through it all is only tested.
- **Typed moves.** An allowed move that you type is played, takes one turn, and earns its previewed
  points. The computer takes each of its own turns and none of yours. No line ends the game before
  its last move, unless it says to quit. Reading a line as a command is only tested.
- **Refusals.** A move is refused only if the game is over, the cell is taken, the player has turned
  the tube already, or the tumble would change nothing. A line that isn't an allowed move or an
  undo changes neither the game, its history nor the random numbers that break the computer's ties.
- **The level.** A `level` command costs no turn, adds nothing to the history, and changes no bead,
  tube or score. If the computer is playing, the level that you name is set. No other line changes
  it, not even an undo, and no line changes another setting. So a change before anyone has moved
  leaves the settings, position and random numbers that starting at that level gives. The answers,
  that the computer then plays as it would have at that level, and that the level is saved, are only
  tested.
- **Undo.** It takes back the latest move by a person and the computer's replies, and nothing else.
  The game is then as it was before that move. If no person has moved, it takes nothing back.
- **Going on the same.** The position, and the random numbers that break the computer's ties, depend
  only on the deal, the players and the moves that stand, whether you got there by undos, by resuming
  or by playing straight through, and at whatever levels. A resumed game has just the settings and
  moves that were read. It's only tested that hints depend on nothing else, that replies depend on
  nothing else but the level, and that a file is written after each move and reads back as it was
  written.
- **History.** Each move that you type and play is added to it. Each player's points in it add up to
  their score, now and after every earlier move. Printing it is only tested.
- **Files.** Opening a game only reads its file, and a new file is only made under a name that's free.
  Files are written only by library calls that put a whole file in place at once. It's only tested
  that a save survives a kill, a power cut or a failing disk, that a file that something else has
  changed is left alone, and that no file is touched without `--game` or `save`. Another program's
  change in the instant before a write can be missed.
- **The winner.** The leader is whoever has the higher score, and nobody if the scores are equal.
  Announcing the result is only tested.

The proofs cover calls that return, so it's only tested that the program doesn't crash or hang.

The options, the use of color, the rest of the output and the computer's play are only tested. Whole
games are read back from their printed lines. The search is compared with one that prunes nothing,
and with perfect play over the last six moves. The computer's moves go through the same rules as a
person's, so each is checked as it's played.
