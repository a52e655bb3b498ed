# Beads Among Three Mirrors

A placement game inside a kaleidoscope, for the terminal. Two players take turns putting colored
beads in one small triangle, and three mirrors repeat it across the picture. Rings and rows score
wherever they appear, so a bead beside a mirror can complete a shape with itself.

               .   .   .   .   .   .   .   .   .   .   .  @@   .   .
             .   .   .   .   .   .   .   .   .   .   .  @@  @@   .   .
             .   .   .   .   .   .   .  ##   .   .   .  @@  @@  @@   .
           .   .   .   .   .   .   .  ##  ##   .   .   .  @@  @@  @@   .
           .   .   .   .   .   .   .  ##/\##   .   .   .  @@  @@  @@   .
         .   .   .   .   .   .   .   . /##\  .   .   .  @@  @@  @@   .   .
         .   .   .   .   .   .   .   ./ e4 \ .   .   .  @@  @@   .   .   .
       .   .   .   .   .   .   .   . /d4  f4\  .   .   .  @@   .   .   .   .
       .   .   .   .   .   .   .   ./ d3  f3 \ .   .   .   .   .   .   .   .
     .   .   .   .   .   .   .   . /c3  e3  g3\  .   .   .   .   .   .   .   .
     .   .   .   .   .   .  @@   ./ c2  e2  g2 \ .   .   .   .   .   .   .   .
       .   .   .   .   .  @@  @@ /b2  d2  f2  h2\  .   .   .   .   .   .   .
       .  ##   .   .   .  @@  @@/ @@  d1  f1  h1 \ .   .   .   .   .  ##   .
        ##  ##   .   .   .  @@ /@@__@@__e1__g1__i1\  .   .   .   .  ##  ##
        ##  ##   .   .   .  @@  @@  @@   .   .   .   .   .   .   .  ##  ##
          ##   .   .   .  @@  @@  @@   .   .   .   .   .   .   .   .  ##
           .   .   .   .  @@  @@   .   .   .   .   .   .   .   .   .   .
             .   .   .   .  @@   .   .   .   .   .   .   .   .   .   .
             .   .   .   .   .   .   .   .   .   .   .   .   .   .   .
               .   .   .   .   .   .   .   .   .   .   .   .   .   .
    Player plays ruby on c1: 0 points
    Computer plays ruby on b1: 11 points
      ring a1 b1 c1 +6, row a1 b1 c1 +3, row a1 b1 +2
    Player       2   tube ready    () <> <> () [] () () () [] []
    Computer    13   tube ready    () () () <> [] () [] <> [] []
    Player, turn 3 of 12: where does your ruby () go?

## Running it

    stet build
    tmp/main                            # play the computer
    tmp/main --level easy               # or normal, or hard
    tmp/main --second human             # two people
    tmp/main --first computer           # watch the computer play itself
    tmp/main --deal 3                   # type e5 and then c1 to get the picture above

Type a cell's name, such as `e3`, or `turn left`, `turn right` or `turn bottom`. Put `preview` before
a move to see its picture and points first. There are also `moves`, `hint`, `look`, `help` and `quit`.

## The rules
- Each player has a string of 12 beads, in plain view: 6 ruby `()`, 4 aqua `[]` and 2 gold `<>`.
  On a turn, you place the first bead of your string in an empty cell.
- A **ring** is six beads of one color around a point, and a **row** is five that zigzag parallel to
  a mirror. Whoever completes one scores it: 2 for each real bead in a ring, and 1 in a row. A shape
  and all its mirror copies score once.
- Beads in a shape are set (`@@`, `##`, `$$`). Once a game, in place of a bead, you may **turn the
  tube**. The loose beads fall straight toward one mirror, and you score any shapes that they make.
- After 12 turns each, the higher score wins.

## What's proved
- **Reflections.** Each spot in the view shows the same cell as its image in each mirror, and each
  cell shows itself. The build checks this for every spot. It's only tested that those images are
  where real mirrors would put them, and that the printed text has the right bead at each spot.
- **Scoring once.** The two scores always add up to the points of the complete shapes, and no move
  breaks a shape. It's only tested that the list of 96 shapes has each family of mirror copies
  once, and that the right ones count as complete, against a model that reflects whole shapes.
- **Previews.** A move leaves the board that its preview gave, and adds exactly the previewed points
  to the mover's score, and none to the other's. Printing them is only tested.
- **The tube.** Nobody turns it twice. A tumble keeps the number of beads of each color, and leaves
  set beads in place. Where the loose ones land is only tested.
- **Turns.** Turns alternate, nobody gets more than 12, and there's always an empty cell, which the
  player to move may take until the game is over. A move that's refused changes nothing.

The computer's play, the commands and the rest of the output are only tested. The search is compared
with one that prunes nothing. The computer's moves go through the same rules as a person's.
