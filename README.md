# Beads Among Three Mirrors

This is a placement game inside a kaleidoscope, which you play in a terminal against the computer or
another person. You take turns putting colored beads in one small triangle, and three mirrors repeat
it across the picture. Rings and rows score wherever they appear, so a bead beside a mirror can
complete a shape with itself.

## An example

Build the game with `stet build`, which writes it to `tmp/main`. This command plays two moves against
the computer, `e5` and `c1`, and shows the end of what's printed:

    $ printf 'e5\nc1\n' | tmp/main --deal 3 | tail -n 27
               .   .   .   .   .   .   .   .   .   .   .  @@   .   .
             .   .   .   .   .   .   .   .   .   .   .  @@  @@   .   .
             .   .   .   .   .   .   .  ##   .   .   .  @@  @@  @@   .
           .   .   .   .   .   .   .  ##  ##   .   .   .  @@  @@  @@   .
           .   .   .   .   .   .   .  ##/\##   .   .   .  @@  @@  @@   .
         .   .   .   .   .   .   .   . /##\  .   .   .  @@  @@  @@   .   .
         .   .   .   .   .   .   .   ./ e4 \ .   .   .  @@  @@   .   .   .
       .   .   .   .   .   .   .   . /d4  f4\  .   .   .  @@   .   .   .   .
       .   .   .   .   .   .   .   ./ d3  f3 \ .   .   .   .   .   .   .   .
     .   .   .   .   .   .   .   . /c3  e3  g3\  .   .   .   .   .   .   .   .
     .   .   .   .   .   .  @@   ./ c2  e2  g2 \ .   .   .   .   .   .   .   .
       .   .   .   .   .  @@  @@ /b2  d2  f2  h2\  .   .   .   .   .   .   .
       .  ##   .   .   .  @@  @@/ @@  d1  f1  h1 \ .   .   .   .   .  ##   .
        ##  ##   .   .   .  @@ /@@__@@__e1__g1__i1\  .   .   .   .  ##  ##
        ##  ##   .   .   .  @@  @@  @@   .   .   .   .   .   .   .  ##  ##
          ##   .   .   .  @@  @@  @@   .   .   .   .   .   .   .   .  ##
           .   .   .   .  @@  @@   .   .   .   .   .   .   .   .   .   .
             .   .   .   .  @@   .   .   .   .   .   .   .   .   .   .
             .   .   .   .   .   .   .   .   .   .   .   .   .   .   .
               .   .   .   .   .   .   .   .   .   .   .   .   .   .
    Player plays ruby on c1: 0 points
    Computer plays ruby on b1: 11 points
      ring a1 b1 c1 +6, row a1 b1 c1 +3, row a1 b1 +2
    Player       2   tube ready    () <> <> () [] () () () [] []
    Computer    13   tube ready    () () () <> [] () [] <> [] []
    Player, turn 3 of 12: where does your ruby () go?
    The game is left unfinished.

The triangle is in the middle, where each empty cell shows its name, and all the rest is reflection.
Under the picture are the latest moves, and each player's score and remaining beads.

## The rules
- Each player has a string of 12 beads, in plain view: 6 ruby `()`, 4 aqua `[]` and 2 gold `<>`.
  On a turn, you place the first bead of your string in an empty cell.
- A **ring** is six beads of one color around a point, and a **row** is five that zigzag parallel to
  a mirror. Whoever completes one scores it, whoever placed its other beads. It's worth 2 for each
  real bead in a ring, and 1 in a row. A shape and all its mirror copies score once.
- Beads in a shape are set (`@@`, `##`, `$$`), and the others are loose. Once a game, you may spend
  your turn to **turn the tube**. The loose beads fall straight toward one mirror, and you score any
  shapes that they make. A turn that would move no bead is refused.
- After 12 turns each, the higher score wins. Equal scores are a draw.

## Playing a game

    tmp/main                     # play the computer
    tmp/main --level easy        # choose how well it plays: easy, normal or hard
    tmp/main --second human      # play another person
    tmp/main --first computer    # watch the computer play itself
    tmp/main --deal 3            # play a numbered deal of the beads, and not a random one
    tmp/main --game mine.txt     # keep the game in a file, or resume the one that's there

| Type | To |
|-|-|
| a cell's name, such as `e3` | Place your bead there. |
| `turn left`, `turn right` or `turn bottom` | Turn the tube. |
| `preview` and a move | See that move's picture and points first. |
| `moves` | List the moves that score now. |
| `hint` | Ask what the hard computer would play. |
| `undo` or `u` | Take back the latest move by a person, with any reply by the computer. You can repeat it. |
| `history` | List the moves that stand, with the scores after each. |
| `level` | See the computer's level. |
| `level easy`, `level normal` or `level hard` | Change the level from the computer's next move on. |
| `save NAME` | Keep the game in a new file in the current folder. |
| `look`, `help` or `quit` | See the picture again, read the rules, or leave. |

Changing the level costs no turn, and `undo` doesn't take it back. The level of a finished game can't
be changed.

## Saved games
Once you start with `--game FILE` or type `save NAME`, the file is written after each move, undo or
change of level. `--game FILE` resumes it at the level that was set last. A finished game resumes for
study, with `undo` and `history`. You can also write a file by hand, as four settings and then the moves:

    deal 3
    first human
    second computer
    level normal
    e5
    a1

If a write fails, or something else has changed the file, the game says `Can't save to NAME.` and
goes on. You can then `save` under another name. If that happens on the last move, the game stays open
for study, so that you still can.

### The limits of saving
- A file is judged by its contents, so another run's move that's already been taken back isn't noticed.
- A run that has found its file changed stays refused, even if the file goes back to what it was.
  If the file is removed, it's made again.
- Another program's change in the instant before a write can be missed. So can another run's save of
  the very same game in the instant after a disk error.
- Saving recovers after a disk error, unless the write reached the file and the file couldn't be read
  back. It's then treated as another run's, so `save` under another name.
- On a failing disk, a `save` that's refused may leave a whole file behind, which isn't kept up to date.
- `save` refuses a name that isn't UTF-8, or has U+FFFD or a control character.
- `--game` refuses a link that leads out of the current folder, so give the file's real path.

## What's proved
The proofs are about the game inside the program. `stet prove` checks them.

- **The picture.** Each spot shows the cell that real mirrors would show there. The game's shapes are
  exactly the picture's rings and rows, with mirror copies counted as one.
- **Scoring.** A move scores exactly the shapes that it completes, at the points in the rules. No shape
  scores twice or is broken, and nobody loses a point. Whoever has the higher score leads.
- **Previews.** A move leaves the board that its preview gave, and earns the mover just those points.
- **Moves.** A placement puts your next bead in the cell that you named, and changes no other. Nobody
  turns the tube twice. A tumble uses no bead, loses none, makes none and moves no set bead.
- **Turns.** Turns alternate until both players have had 12, and there's always an empty cell. The
  computer takes each of its own turns and none of yours. Only quitting ends a game early.
- **Refusals.** Your move is played unless the game is over, the cell is taken, you've turned the tube
  already, or the tumble would change nothing. A refused move changes nothing.
- **The level.** Only a `level` command changes it, while the computer is playing and the game isn't
  over. That changes no turn, bead, tube or score.
- **History.** It holds the moves that lead to the position, and its points add up to the scores.
- **Undo and resuming.** An undo goes back to just before the latest move by a person, apart from the
  level. A game resumes with the settings and moves that were read. The same deal, players and moves
  always give the same position, and the same random numbers for breaking the computer's ties.
- **Files.** A file is only written by library calls that put the whole of it in place at once. No
  command rewrites a finished game's file without taking a move back. While a write is known to have
  failed, you get a prompt until you quit.

## What's only tested
`stet test --scripts` runs the tests.

- What you type is read as the right command or option, what's printed is right, and the program
  doesn't crash or hang.
- A dealt string has the right beads, and in a tumble the loose beads fall and land where they should.
- `moves`, `hint` and the computer consider every allowed move. The computer's play is compared with a
  search that skips nothing, and the hard level with perfect play over the last six moves. Each of its
  moves is checked against the rules as it's played.
- After an undo or a resume, hints are the same, and so are replies at the same level. Changing the
  level before anyone has moved gives the same whole game as starting at that level.
- The file is written when it should be, reads back as it was written, and survives a kill, a power
  cut or a failing disk. A write that fails is noticed and reported, and saving then recovers, within
  the limits above.
- `save` never replaces a file, and uses exactly the name that you typed. A file that something else
  has changed is left alone, within those limits too.
- No file is touched without `--game` or `save`. Resuming leaves the file alone, unless it's the
  computer's turn, when its move is saved.
