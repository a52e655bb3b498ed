Beads Among Three Mirrors, deal 3
Make rings of six and rows of five in one color. Reflections count.
Type a cell's name, such as e3, or help for the rules and commands.
Resumed after 3 moves.

           .   .   .   .   .   .   .   .   .   .  @@  @@   .   .
         .   .   .   .   .  []   .   .   .  []   .  @@   .   .   .
         .   .   .   .   .   .   .   .   .   .   .   .   .   .  @@
      @@   .   .   .   .   .   .   .   .   .   .   .   .   .  @@  @@
      @@   .   .   .   .   .   .   ./\ .   .   .   .   .   .  @@  @@
    @@   .   .   .   .   .   .   . /e5\  .   .   .   .   .   .  @@   .
     .   .   .   .   .   .  []   ./ e4 \ .  []   .  @@   .   .   .   .
   .   .   .   .   .   .   .   . /d4  f4\  .   .  @@  @@   .   .   .   .
   .  []   .   .   .  @@   .   ./ d3  f3 \ .   .  @@  @@   .   .  []   .
 .   .   .   .   .  @@  @@   . /c3  []  g3\  .   .  @@   .   .   .   .   .
 .   .   .   .   .  @@  @@   ./ c2  e2  g2 \ .   .   .   .   .   .   .   .
   .   .   .  []   .  @@   . /b2  d2  f2  h2\  .   .   .  []   .   .   .
   .   .   .   .   .   .   ./ b1  @@  f1  h1 \ .   .   .   .   .   .   .
     .   .   .   .   .   . /a1__@@__@@__g1__i1\  .   .   .   .   .   .
     .   .   .   .   .   .   .  @@  @@   .   .   .   .   .   .   .   .
       .   .   .   .   .   .   .  @@   .   .   .   .   .   .   .   .
       .   .  []   .  @@   .   .   .   .   .   .   .   .  []   .   .
         .   .   .  @@  @@   .   .   .   .   .   .   .   .   .   .
         .   .   .  @@  @@   .   .  []   .   .   .  @@   .   .   .
           .   .   .  @@   .   .   .   .   .   .  @@  @@   .   .
Computer plays ruby on e1: 6 points
  ring c1 d1 e1 +6
Player       0   tube ready    () <> <> () [] () () () [] []
Computer     6   tube ready    () () () <> [] () [] <> [] []
Player, turn 3 of 12: where does your ruby () go?
1. Player plays aqua on e3: 0 points (0 to 0)
2. Computer plays ruby on d1: 0 points (0 to 0)
3. Player plays ruby on c1: 0 points (0 to 0)
4. Computer plays ruby on e1: 6 points (0 to 6)
Player, turn 3 of 12: where does your ruby () go?

           .   .   .   .   .   .   .   .   .   .  ()   .   .   .
         .   .   .   .   .  []   .   .   .  []   .   .   .   .   .
         .   .   .   .   .   .   .   .   .   .   .   .   .   .  ()
       .   .   .   .   .   .   .   .   .   .   .   .   .   .   .   .
       .   .   .   .   .   .   .   ./\ .   .   .   .   .   .   .   .
    ()   .   .   .   .   .   .   . /e5\  .   .   .   .   .   .  ()   .
     .   .   .   .   .   .  []   ./ e4 \ .  []   .   .   .   .   .   .
   .   .   .   .   .   .   .   . /d4  f4\  .   .  ()   .   .   .   .   .
   .  []   .   .   .   .   .   ./ d3  f3 \ .   .   .  ()   .   .  []   .
 .   .   .   .   .   .  ()   . /c3  []  g3\  .   .   .   .   .   .   .   .
 .   .   .   .   .  ()   .   ./ c2  e2  g2 \ .   .   .   .   .   .   .   .
   .   .   .  []   .   .   . /b2  d2  f2  h2\  .   .   .  []   .   .   .
   .   .   .   .   .   .   ./ b1  ()  f1  h1 \ .   .   .   .   .   .   .
     .   .   .   .   .   . /a1__c1__e1__g1__i1\  .   .   .   .   .   .
     .   .   .   .   .   .   .   .   .   .   .   .   .   .   .   .   .
       .   .   .   .   .   .   .  ()   .   .   .   .   .   .   .   .
       .   .  []   .   .   .   .   .   .   .   .   .   .  []   .   .
         .   .   .  ()   .   .   .   .   .   .   .   .   .   .   .
         .   .   .   .  ()   .   .  []   .   .   .   .   .   .   .
           .   .   .   .   .   .   .   .   .   .   .  ()   .   .
Computer takes back ruby on e1
Player takes back ruby on c1
Player       0   tube ready    () () <> <> () [] () () () [] []
Computer     0   tube ready    () () () () <> [] () [] <> [] []
Player, turn 2 of 12: where does your ruby () go?

           .   .   .   .   .   .   .   .   .   .   .   .   .   .
         .   .   .   .   .   .   .   .   .   .   .   .   .   .   .
         .   .   .   .   .   .   .   .   .   .   .   .   .   .   .
       .   .   .   .   .   .   .   .   .   .   .   .   .   .   .   .
       .   .   .   .   .   .   .   ./\ .   .   .   .   .   .   .   .
     .   .   .   .   .   .   .   . /e5\  .   .   .   .   .   .   .   .
     .   .   .   .   .   .   .   ./ e4 \ .   .   .   .   .   .   .   .
   .   .   .   .   .   .   .   . /d4  f4\  .   .   .   .   .   .   .   .
   .   .   .   .   .   .   .   ./ d3  f3 \ .   .   .   .   .   .   .   .
 .   .   .   .   .   .   .   . /c3  e3  g3\  .   .   .   .   .   .   .   .
 .   .   .   .   .   .   .   ./ c2  e2  g2 \ .   .   .   .   .   .   .   .
   .   .   .   .   .   .   . /b2  d2  f2  h2\  .   .   .   .   .   .   .
   .   .   .   .   .   .   ./ b1  d1  f1  h1 \ .   .   .   .   .   .   .
     .   .   .   .   .   . /a1__c1__e1__g1__i1\  .   .   .   .   .   .
     .   .   .   .   .   .   .   .   .   .   .   .   .   .   .   .   .
       .   .   .   .   .   .   .   .   .   .   .   .   .   .   .   .
       .   .   .   .   .   .   .   .   .   .   .   .   .   .   .   .
         .   .   .   .   .   .   .   .   .   .   .   .   .   .   .
         .   .   .   .   .   .   .   .   .   .   .   .   .   .   .
           .   .   .   .   .   .   .   .   .   .   .   .   .   .
Computer takes back ruby on d1
Player takes back aqua on e3
Player       0   tube ready    [] () () <> <> () [] () () () [] []
Computer     0   tube ready    () () () () () <> [] () [] <> [] []
Player, turn 1 of 12: where does your aqua [] go?
The game is left unfinished.
