Beads Among Three Mirrors, deal 3
Make rings of six and rows of five in one color. Reflections count.
Type a cell's name, such as e3, or help for the rules and commands.
Resumed after 1 move.

           .   .   .   .   .   .   .   .   .   .   .   .   .   .
         .   .   .   .   .   .   .   .   .   .   .   .   .   .   .
         .   .   .   .   .   .   .  ##   .   .   .   .  @@   .   .
       .   .   .   .   .   .   .  ##  ##   .   .   .  @@  @@   .   .
       .   .   .   .   .   .   .  ##/\##   .   .   .  @@  @@   .   .
     .   .   .   .   .   .   .   . /##\  .   .   .   .  @@   .   .   .
     .   .   .   .   .   .   .   ./ e4 \ .   .   .   .   .   .   .   .
   .   .   .   .   .   .   .   . /d4  f4\  .   .   .   .   .   .   .   .
   .   .   .   .   .   .   .   ./ d3  f3 \ .   .   .   .   .   .   .   .
 .   .   .   .   .   .   .   . /c3  e3  g3\  .   .   .   .   .   .   .   .
 .   .   .   .   .   .   .   ./ c2  e2  g2 \ .   .   .   .   .   .   .   .
   .   .   .   .   .   .   . /b2  d2  f2  h2\  .   .   .   .   .   .   .
   .  ##   .   .   .   .  @@/ b1  d1  f1  h1 \ .   .   .   .   .  ##   .
    ##  ##   .   .   .  @@ /@@__c1__e1__g1__i1\  .   .   .   .  ##  ##
    ##  ##   .   .   .  @@  @@   .   .   .   .   .   .   .   .  ##  ##
      ##   .   .   .   .  @@   .   .   .   .   .   .   .   .   .  ##
       .   .   .   .   .   .   .   .   .   .   .   .   .   .   .   .
         .   .   .   .   .   .   .   .   .   .   .   .   .   .   .
         .   .   .   .   .   .   .   .   .   .   .   .   .   .   .
           .   .   .   .   .   .   .   .   .   .   .   .   .   .
Computer plays ruby on a1: 2 points
  ring a1 +2
Player       2   tube ready    () () <> <> () [] () () () [] []
Computer     2   tube ready    () () () () <> [] () [] <> [] []
Player, turn 2 of 12: where does your ruby () go?
You each have 12 turns. On a turn, put the first bead of your string in an empty
cell of the triangle, and the three mirrors repeat it across the picture.

Complete a shape of one color and it's yours, whoever placed its other beads.

    @@      A ring is six       A row is five beads in                    @@
  @@  @@    beads around a      a zigzag, parallel to     @@  @@  @@      @@
  @@  @@    point. It scores    any mirror. It scores       @@  @@      @@
    @@      2 for each real     1 for each real bead.                   @@
            bead in it.                                               @@

Reflections count toward a shape, so one bead in a corner is a ring of 2 points,
three along a mirror (c1 d1 e1) are a ring of 6, and e4 e5 is a row of 2.
A shape and all its mirror copies score once. Shapes may share beads.

Beads in a shape are set: ruby @@, aqua ##, gold $$.
The others are loose:     ruby (), aqua [], gold <>.
Once a game, in place of a bead, you may turn the tube. The loose beads fall
straight toward the mirror that you choose, and you score any shapes they make.

  e3             place your bead in that cell
  turn left      turn the tube: left, right or bottom
  preview e3     see a move's picture and points first (also: p e3, p turn left)
  moves          list the moves that score now
  hint           ask what the computer would play
  undo           take back the latest move by a person, and any reply (also: u)
  history        list the moves so far, with the scores after each
  level          name the level that the computer plays at
  level easy     change it from the computer's next move: easy, normal or hard
  save NAME      keep the game from now on in a new file in this folder
  look           show the picture again
  quit           leave the game

Start with --game FILE to keep a game in FILE, or to resume the one it holds.
It's written after each move, undo or new level, so you can quit at any prompt.
A finished game resumes for study, with undo, history and save.
Player, turn 2 of 12: where does your ruby () go?
The game is left unfinished.
