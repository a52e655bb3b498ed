Beads Among Three Mirrors, deal 3
Make rings of six and rows of five in one color. Reflections count.
Type a cell's name, such as e3, or help for the rules and commands.
Resumed after 4 moves.

           .   .   .   .   .   .   .   .   .   .   .  @@   .   .
         .   .   .   .   .   .   .   .   .   .   .  @@  @@   .   .
         .   .   .   .   .   .   .  ##   .   .   .  @@  @@  @@   .
       .   .   .   .   .   .   .  ##  ##   .   .   .  @@  @@  @@   .
       .   .   .   .   .   .   .  ##/\##   .   .   .  @@  @@  @@   .
     .   .   .   .   .   .   .   . /##\  .   .   .  @@  @@  @@   .   .
     .   .   .   .   .   .   .   ./ e4 \ .   .   .  @@  @@   .   .   .
   .   .   .   .   .   .   .   . /d4  f4\  .   .   .  @@   .   .   .   .
   .   .   .   .   .   .   .   ./ d3  f3 \ .   .   .   .   .   .   .   .
 .   .   .   .   .   .   .   . /c3  e3  g3\  .   .   .   .   .   .   .   .
 .   .   .   .   .   .  @@   ./ c2  e2  g2 \ .   .   .   .   .   .   .   .
   .   .   .   .   .  @@  @@ /b2  d2  f2  h2\  .   .   .   .   .   .   .
   .  ##   .   .   .  @@  @@/ @@  d1  f1  h1 \ .   .   .   .   .  ##   .
    ##  ##   .   .   .  @@ /@@__@@__e1__g1__i1\  .   .   .   .  ##  ##
    ##  ##   .   .   .  @@  @@  @@   .   .   .   .   .   .   .  ##  ##
      ##   .   .   .  @@  @@  @@   .   .   .   .   .   .   .   .  ##
       .   .   .   .  @@  @@   .   .   .   .   .   .   .   .   .   .
         .   .   .   .  @@   .   .   .   .   .   .   .   .   .   .
         .   .   .   .   .   .   .   .   .   .   .   .   .   .   .
           .   .   .   .   .   .   .   .   .   .   .   .   .   .
Player       2   tube ready    () <> <> () [] () () () [] []
Computer    13   tube ready    () () () <> [] () [] <> [] []
Player, turn 3 of 12: where does your ruby () go?
1. Player plays aqua on e5: 2 points (2 to 0)
2. Computer plays ruby on a1: 2 points (2 to 2)
3. Player plays ruby on c1: 0 points (2 to 2)
4. Computer plays ruby on b1: 11 points (2 to 13)
Player, turn 3 of 12: where does your ruby () go?
The game is left unfinished.
