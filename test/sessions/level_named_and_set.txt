Beads Among Three Mirrors, deal 3
Make rings of six and rows of five in one color. Reflections count.
Type a cell's name, such as e3, or help for the rules and commands.

           .   .   .   .   .   .   .   .   .   .   .   .   .   .
         .   .   .   .   .   .   .   .   .   .   .   .   .   .   .
         .   .   .   .   .   .   .   .   .   .   .   .   .   .   .
       .   .   .   .   .   .   .   .   .   .   .   .   .   .   .   .
       .   .   .   .   .   .   .   ./\ .   .   .   .   .   .   .   .
     .   .   .   .   .   .   .   . /e5\  .   .   .   .   .   .   .   .
     .   .   .   .   .   .   .   ./ e4 \ .   .   .   .   .   .   .   .
   .   .   .   .   .   .   .   . /d4  f4\  .   .   .   .   .   .   .   .
   .   .   .   .   .   .   .   ./ d3  f3 \ .   .   .   .   .   .   .   .
 .   .   .   .   .   .   .   . /c3  e3  g3\  .   .   .   .   .   .   .   .
 .   .   .   .   .   .   .   ./ c2  e2  g2 \ .   .   .   .   .   .   .   .
   .   .   .   .   .   .   . /b2  d2  f2  h2\  .   .   .   .   .   .   .
   .   .   .   .   .   .   ./ b1  d1  f1  h1 \ .   .   .   .   .   .   .
     .   .   .   .   .   . /a1__c1__e1__g1__i1\  .   .   .   .   .   .
     .   .   .   .   .   .   .   .   .   .   .   .   .   .   .   .   .
       .   .   .   .   .   .   .   .   .   .   .   .   .   .   .   .
       .   .   .   .   .   .   .   .   .   .   .   .   .   .   .   .
         .   .   .   .   .   .   .   .   .   .   .   .   .   .   .
         .   .   .   .   .   .   .   .   .   .   .   .   .   .   .
           .   .   .   .   .   .   .   .   .   .   .   .   .   .
Player       0   tube ready    [] () () <> <> () [] () () () [] []
Computer     0   tube ready    () () () () () <> [] () [] <> [] []
Player, turn 1 of 12: where does your aqua [] go?
The level is normal.
Player, turn 1 of 12: where does your aqua [] go?
The level is now easy.
Player, turn 1 of 12: where does your aqua [] go?
The level is easy.
Player, turn 1 of 12: where does your aqua [] go?
The level is now hard.
Player, turn 1 of 12: where does your aqua [] go?
The level is now hard.
Player, turn 1 of 12: where does your aqua [] go?
The level is hard.
Player, turn 1 of 12: where does your aqua [] go?
No moves yet.
Player, turn 1 of 12: where does your aqua [] go?
The game is left unfinished.
