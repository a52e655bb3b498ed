Beads Among Three Mirrors, deal 3
Make rings of six and rows of five in one color. Reflections count.
Type a cell's name, such as e3, or help for the rules and commands.

           .   .   .   .   .   .   .   .   .   .   .   .   .   .
         .   .   .   .   .   .   .   .   .   .   .   .   .   .   .
         .   .   .   .   .   .   .   .   .   .   .   .   .   .   .
       .   .   .   .   .   .   .   .   .   .   .   .   .   .   .   .
       .   .   .   .   .   .   .   ./\ .   .   .   .   .   .   .   .
     .   .   .   .   .   .   .   . /e5\  .   .   .   .   .   .   .   .
     .   .   .   .   .   .   .   ./ e4 \ .   .   .   .   .   .   .   .
   .   .   .   .   .   .   .   . /d4  f4\  .   .   .   .   .   .   .   .
   .   .   .   .   .   .   .   ./ d3  f3 \ .   .   .   .   .   .   .   .
 .   .   .   .   .   .   .   . /c3  e3  g3\  .   .   .   .   .   .   .   .
 .   .   .   .   .   .   .   ./ c2  e2  g2 \ .   .   .   .   .   .   .   .
   .   .   .   .   .   .   . /b2  d2  f2  h2\  .   .   .   .   .   .   .
   .   .   .   .   .   .   ./ b1  d1  f1  h1 \ .   .   .   .   .   .   .
     .   .   .   .   .   . /a1__c1__e1__g1__i1\  .   .   .   .   .   .
     .   .   .   .   .   .   .   .   .   .   .   .   .   .   .   .   .
       .   .   .   .   .   .   .   .   .   .   .   .   .   .   .   .
       .   .   .   .   .   .   .   .   .   .   .   .   .   .   .   .
         .   .   .   .   .   .   .   .   .   .   .   .   .   .   .
         .   .   .   .   .   .   .   .   .   .   .   .   .   .   .
           .   .   .   .   .   .   .   .   .   .   .   .   .   .
Player       0   tube ready    [] () () <> <> () [] () () () [] []
Computer     0   tube ready    () () () () () <> [] () [] <> [] []
Player, turn 1 of 12: where does your aqua [] go?
There's no move to take back.
Player, turn 1 of 12: where does your aqua [] go?
No moves yet.
Player, turn 1 of 12: where does your aqua [] go?

           .   .   .   .   .   .   .   .   .   .   .   .   .   .
         .   .   .   .   .   .   .   .   .   .   .   .   .   .   .
         .   .   .   .   .   .   .  ##   .   .   .   .  @@   .   .
       .   .   .   .   .   .   .  ##  ##   .   .   .  @@  @@   .   .
       .   .   .   .   .   .   .  ##/\##   .   .   .  @@  @@   .   .
     .   .   .   .   .   .   .   . /##\  .   .   .   .  @@   .   .   .
     .   .   .   .   .   .   .   ./ e4 \ .   .   .   .   .   .   .   .
   .   .   .   .   .   .   .   . /d4  f4\  .   .   .   .   .   .   .   .
   .   .   .   .   .   .   .   ./ d3  f3 \ .   .   .   .   .   .   .   .
 .   .   .   .   .   .   .   . /c3  e3  g3\  .   .   .   .   .   .   .   .
 .   .   .   .   .   .   .   ./ c2  e2  g2 \ .   .   .   .   .   .   .   .
   .   .   .   .   .   .   . /b2  d2  f2  h2\  .   .   .   .   .   .   .
   .  ##   .   .   .   .  @@/ b1  d1  f1  h1 \ .   .   .   .   .  ##   .
    ##  ##   .   .   .  @@ /@@__c1__e1__g1__i1\  .   .   .   .  ##  ##
    ##  ##   .   .   .  @@  @@   .   .   .   .   .   .   .   .  ##  ##
      ##   .   .   .   .  @@   .   .   .   .   .   .   .   .   .  ##
       .   .   .   .   .   .   .   .   .   .   .   .   .   .   .   .
         .   .   .   .   .   .   .   .   .   .   .   .   .   .   .
         .   .   .   .   .   .   .   .   .   .   .   .   .   .   .
           .   .   .   .   .   .   .   .   .   .   .   .   .   .
Player plays aqua on e5: 2 points
  ring e5 +2
Computer plays ruby on a1: 2 points
  ring a1 +2
Player       2   tube ready    () () <> <> () [] () () () [] []
Computer     2   tube ready    () () () () <> [] () [] <> [] []
Player, turn 2 of 12: where does your ruby () go?

           .   .   .   .   .   .   .   .   .   .   .  @@   .   .
         .   .   .   .   .   .   .   .   .   .   .  @@  @@   .   .
         .   .   .   .   .   .   .  ##   .   .   .  @@  @@  @@   .
       .   .   .   .   .   .   .  ##  ##   .   .   .  @@  @@  @@   .
       .   .   .   .   .   .   .  ##/\##   .   .   .  @@  @@  @@   .
     .   .   .   .   .   .   .   . /##\  .   .   .  @@  @@  @@   .   .
     .   .   .   .   .   .   .   ./ e4 \ .   .   .  @@  @@   .   .   .
   .   .   .   .   .   .   .   . /d4  f4\  .   .   .  @@   .   .   .   .
   .   .   .   .   .   .   .   ./ d3  f3 \ .   .   .   .   .   .   .   .
 .   .   .   .   .   .   .   . /c3  e3  g3\  .   .   .   .   .   .   .   .
 .   .   .   .   .   .  @@   ./ c2  e2  g2 \ .   .   .   .   .   .   .   .
   .   .   .   .   .  @@  @@ /b2  d2  f2  h2\  .   .   .   .   .   .   .
   .  ##   .   .   .  @@  @@/ @@  d1  f1  h1 \ .   .   .   .   .  ##   .
    ##  ##   .   .   .  @@ /@@__@@__e1__g1__i1\  .   .   .   .  ##  ##
    ##  ##   .   .   .  @@  @@  @@   .   .   .   .   .   .   .  ##  ##
      ##   .   .   .  @@  @@  @@   .   .   .   .   .   .   .   .  ##
       .   .   .   .  @@  @@   .   .   .   .   .   .   .   .   .   .
         .   .   .   .  @@   .   .   .   .   .   .   .   .   .   .
         .   .   .   .   .   .   .   .   .   .   .   .   .   .   .
           .   .   .   .   .   .   .   .   .   .   .   .   .   .
Player plays ruby on c1: 0 points
Computer plays ruby on b1: 11 points
  ring a1 b1 c1 +6, row a1 b1 c1 +3, row a1 b1 +2
Player       2   tube ready    () <> <> () [] () () () [] []
Computer    13   tube ready    () () () <> [] () [] <> [] []
Player, turn 3 of 12: where does your ruby () go?
1. Player plays aqua on e5: 2 points (2 to 0)
2. Computer plays ruby on a1: 2 points (2 to 2)
3. Player plays ruby on c1: 0 points (2 to 2)
4. Computer plays ruby on b1: 11 points (2 to 13)
Player, turn 3 of 12: where does your ruby () go?

           .   .   .   .   .   .   .   .   .   .   .   .   .   .
         .   .   .   .   .   .   .   .   .   .   .   .   .   .   .
         .   .   .   .   .   .   .  ##   .   .   .   .  @@   .   .
       .   .   .   .   .   .   .  ##  ##   .   .   .  @@  @@   .   .
       .   .   .   .   .   .   .  ##/\##   .   .   .  @@  @@   .   .
     .   .   .   .   .   .   .   . /##\  .   .   .   .  @@   .   .   .
     .   .   .   .   .   .   .   ./ e4 \ .   .   .   .   .   .   .   .
   .   .   .   .   .   .   .   . /d4  f4\  .   .   .   .   .   .   .   .
   .   .   .   .   .   .   .   ./ d3  f3 \ .   .   .   .   .   .   .   .
 .   .   .   .   .   .   .   . /c3  e3  g3\  .   .   .   .   .   .   .   .
 .   .   .   .   .   .   .   ./ c2  e2  g2 \ .   .   .   .   .   .   .   .
   .   .   .   .   .   .   . /b2  d2  f2  h2\  .   .   .   .   .   .   .
   .  ##   .   .   .   .  @@/ b1  d1  f1  h1 \ .   .   .   .   .  ##   .
    ##  ##   .   .   .  @@ /@@__c1__e1__g1__i1\  .   .   .   .  ##  ##
    ##  ##   .   .   .  @@  @@   .   .   .   .   .   .   .   .  ##  ##
      ##   .   .   .   .  @@   .   .   .   .   .   .   .   .   .  ##
       .   .   .   .   .   .   .   .   .   .   .   .   .   .   .   .
         .   .   .   .   .   .   .   .   .   .   .   .   .   .   .
         .   .   .   .   .   .   .   .   .   .   .   .   .   .   .
           .   .   .   .   .   .   .   .   .   .   .   .   .   .
Computer takes back ruby on b1
Player takes back ruby on c1
Player       2   tube ready    () () <> <> () [] () () () [] []
Computer     2   tube ready    () () () () <> [] () [] <> [] []
Player, turn 2 of 12: where does your ruby () go?

           .   .   .   .   .   .   .   .   .   .   .   .   .   .
         .   .   .   .   .   .   .   .   .   .   .   .   .   .   .
         .   .   .   .   .   .   .   .   .   .   .   .   .   .   .
       .   .   .   .   .   .   .   .   .   .   .   .   .   .   .   .
       .   .   .   .   .   .   .   ./\ .   .   .   .   .   .   .   .
     .   .   .   .   .   .   .   . /e5\  .   .   .   .   .   .   .   .
     .   .   .   .   .   .   .   ./ e4 \ .   .   .   .   .   .   .   .
   .   .   .   .   .   .   .   . /d4  f4\  .   .   .   .   .   .   .   .
   .   .   .   .   .   .   .   ./ d3  f3 \ .   .   .   .   .   .   .   .
 .   .   .   .   .   .   .   . /c3  e3  g3\  .   .   .   .   .   .   .   .
 .   .   .   .   .   .   .   ./ c2  e2  g2 \ .   .   .   .   .   .   .   .
   .   .   .   .   .   .   . /b2  d2  f2  h2\  .   .   .   .   .   .   .
   .   .   .   .   .   .   ./ b1  d1  f1  h1 \ .   .   .   .   .   .   .
     .   .   .   .   .   . /a1__c1__e1__g1__i1\  .   .   .   .   .   .
     .   .   .   .   .   .   .   .   .   .   .   .   .   .   .   .   .
       .   .   .   .   .   .   .   .   .   .   .   .   .   .   .   .
       .   .   .   .   .   .   .   .   .   .   .   .   .   .   .   .
         .   .   .   .   .   .   .   .   .   .   .   .   .   .   .
         .   .   .   .   .   .   .   .   .   .   .   .   .   .   .
           .   .   .   .   .   .   .   .   .   .   .   .   .   .
Computer takes back ruby on a1
Player takes back aqua on e5
Player       0   tube ready    [] () () <> <> () [] () () () [] []
Computer     0   tube ready    () () () () () <> [] () [] <> [] []
Player, turn 1 of 12: where does your aqua [] go?
There's no move to take back.
Player, turn 1 of 12: where does your aqua [] go?

           .   .   .   .   .   .   .   .   .   .   .   .   .   .
         .   .   .   .   .   .   .   .   .   .   .   .   .   .   .
         .   .   .   .   .   .   .  ##   .   .   .   .  @@   .   .
       .   .   .   .   .   .   .  ##  ##   .   .   .  @@  @@   .   .
       .   .   .   .   .   .   .  ##/\##   .   .   .  @@  @@   .   .
     .   .   .   .   .   .   .   . /##\  .   .   .   .  @@   .   .   .
     .   .   .   .   .   .   .   ./ e4 \ .   .   .   .   .   .   .   .
   .   .   .   .   .   .   .   . /d4  f4\  .   .   .   .   .   .   .   .
   .   .   .   .   .   .   .   ./ d3  f3 \ .   .   .   .   .   .   .   .
 .   .   .   .   .   .   .   . /c3  e3  g3\  .   .   .   .   .   .   .   .
 .   .   .   .   .   .   .   ./ c2  e2  g2 \ .   .   .   .   .   .   .   .
   .   .   .   .   .   .   . /b2  d2  f2  h2\  .   .   .   .   .   .   .
   .  ##   .   .   .   .  @@/ b1  d1  f1  h1 \ .   .   .   .   .  ##   .
    ##  ##   .   .   .  @@ /@@__c1__e1__g1__i1\  .   .   .   .  ##  ##
    ##  ##   .   .   .  @@  @@   .   .   .   .   .   .   .   .  ##  ##
      ##   .   .   .   .  @@   .   .   .   .   .   .   .   .   .  ##
       .   .   .   .   .   .   .   .   .   .   .   .   .   .   .   .
         .   .   .   .   .   .   .   .   .   .   .   .   .   .   .
         .   .   .   .   .   .   .   .   .   .   .   .   .   .   .
           .   .   .   .   .   .   .   .   .   .   .   .   .   .
Player plays aqua on e5: 2 points
  ring e5 +2
Computer plays ruby on a1: 2 points
  ring a1 +2
Player       2   tube ready    () () <> <> () [] () () () [] []
Computer     2   tube ready    () () () () <> [] () [] <> [] []
Player, turn 2 of 12: where does your ruby () go?

           .   .   .   .   .   .   .   .   .   .   .  @@   .   .
         .   .   .   .   .   .   .   .   .   .   .  @@  @@   .   .
         .   .   .   .   .   .   .  ##   .   .   .  @@  @@  @@   .
       .   .   .   .   .   .   .  ##  ##   .   .   .  @@  @@  @@   .
       .   .   .   .   .   .   .  ##/\##   .   .   .  @@  @@  @@   .
     .   .   .   .   .   .   .   . /##\  .   .   .  @@  @@  @@   .   .
     .   .   .   .   .   .   .   ./ e4 \ .   .   .  @@  @@   .   .   .
   .   .   .   .   .   .   .   . /d4  f4\  .   .   .  @@   .   .   .   .
   .   .   .   .   .   .   .   ./ d3  f3 \ .   .   .   .   .   .   .   .
 .   .   .   .   .   .   .   . /c3  e3  g3\  .   .   .   .   .   .   .   .
 .   .   .   .   .   .  @@   ./ c2  e2  g2 \ .   .   .   .   .   .   .   .
   .   .   .   .   .  @@  @@ /b2  d2  f2  h2\  .   .   .   .   .   .   .
   .  ##   .   .   .  @@  @@/ @@  d1  f1  h1 \ .   .   .   .   .  ##   .
    ##  ##   .   .   .  @@ /@@__@@__e1__g1__i1\  .   .   .   .  ##  ##
    ##  ##   .   .   .  @@  @@  @@   .   .   .   .   .   .   .  ##  ##
      ##   .   .   .  @@  @@  @@   .   .   .   .   .   .   .   .  ##
       .   .   .   .  @@  @@   .   .   .   .   .   .   .   .   .   .
         .   .   .   .  @@   .   .   .   .   .   .   .   .   .   .
         .   .   .   .   .   .   .   .   .   .   .   .   .   .   .
           .   .   .   .   .   .   .   .   .   .   .   .   .   .
Player plays ruby on c1: 0 points
Computer plays ruby on b1: 11 points
  ring a1 b1 c1 +6, row a1 b1 c1 +3, row a1 b1 +2
Player       2   tube ready    () <> <> () [] () () () [] []
Computer    13   tube ready    () () () <> [] () [] <> [] []
Player, turn 3 of 12: where does your ruby () go?
The game is left unfinished.
