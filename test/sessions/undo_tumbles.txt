Beads Among Three Mirrors, deal 11
Make rings of six and rows of five in one color. Reflections count.
Type a cell's name, such as e3, or help for the rules and commands.

           .   .   .   .   .   .   .   .   .   .   .   .   .   .
         .   .   .   .   .   .   .   .   .   .   .   .   .   .   .
         .   .   .   .   .   .   .   .   .   .   .   .   .   .   .
       .   .   .   .   .   .   .   .   .   .   .   .   .   .   .   .
       .   .   .   .   .   .   .   ./\ .   .   .   .   .   .   .   .
     .   .   .   .   .   .   .   . /e5\  .   .   .   .   .   .   .   .
     .   .   .   .   .   .   .   ./ e4 \ .   .   .   .   .   .   .   .
   .   .   .   .   .   .   .   . /d4  f4\  .   .   .   .   .   .   .   .
   .   .   .   .   .   .   .   ./ d3  f3 \ .   .   .   .   .   .   .   .
 .   .   .   .   .   .   .   . /c3  e3  g3\  .   .   .   .   .   .   .   .
 .   .   .   .   .   .   .   ./ c2  e2  g2 \ .   .   .   .   .   .   .   .
   .   .   .   .   .   .   . /b2  d2  f2  h2\  .   .   .   .   .   .   .
   .   .   .   .   .   .   ./ b1  d1  f1  h1 \ .   .   .   .   .   .   .
     .   .   .   .   .   . /a1__c1__e1__g1__i1\  .   .   .   .   .   .
     .   .   .   .   .   .   .   .   .   .   .   .   .   .   .   .   .
       .   .   .   .   .   .   .   .   .   .   .   .   .   .   .   .
       .   .   .   .   .   .   .   .   .   .   .   .   .   .   .   .
         .   .   .   .   .   .   .   .   .   .   .   .   .   .   .
         .   .   .   .   .   .   .   .   .   .   .   .   .   .   .
           .   .   .   .   .   .   .   .   .   .   .   .   .   .
Player 1     0   tube ready    () () [] [] () [] [] <> () <> () ()
Player 2     0   tube ready    () () <> [] () [] <> [] () () [] ()
Player 1, turn 1 of 12: where does your ruby () go?

           .  ()   .   .   .   .   .   .   .   .   .   .   .   .
         .  ()   .   .   .   .   .   .   .   .   .   .   .   .   .
         .   .   .   .   .   .   .   .   .   .   .   .   .   .   .
       .   .   .   .  ()   .   .   .   .   .   .   .   .   .   .   .
       .   .   .   .  ()   .   .   ./\ .   .   .   .   .   .   .   .
     .   .   .   .   .   .   .   . /e5\  .   .   .   .   .   .   .   .
     .   .  ()   .   .   .   .   ./ e4 \ .   .   .   .   .   .   .   .
   .   .   .  ()   .   .   .   . /d4  f4\  .   .   .   .   .   .   .   .
   .   .   .   .   .   .   .   ./ d3  f3 \ .   .   .   .   .   .   .   .
 .   .   .   .   .   .   .   . /c3  e3  g3\  .   .   .   .   .   .   .   .
 .   .   .   .   .   .   .   ./ c2  e2  g2 \()   .   .   .   .   .   .   .
   .   .   .   .   .   .   . /b2  d2  f2  ()\  .   .   .   .   .   .   .
   .   .   .   .   .   .   ./ b1  d1  f1  h1 \ .   .   .   .   .   .   .
     .   .   .   .   .   . /a1__c1__e1__g1__i1\  .  ()   .   .   .   .
     .   .   .   .   .   .   .   .   .   .   .   .  ()   .   .   .   .
       .   .   .   .   .   .   .   .   .   .   .   .   .   .   .   .
       .   .   .   .   .   .   .   .   .  ()   .   .   .   .   .   .
         .   .   .   .   .   .   .   .   .  ()   .   .   .   .   .
         .   .   .   .   .   .   .   .   .   .   .   .   .   .   .
           .   .   .   .   .   .   .   .   .   .   .   .   .   .
Player 1 plays ruby on h2: 0 points
Player 1     0   tube ready    () [] [] () [] [] <> () <> () ()
Player 2     0   tube ready    () () <> [] () [] <> [] () () [] ()
Player 2, turn 1 of 12: where does your ruby () go?

           .  ()   .   .   .   .   .   .   .   .   .   .   .   .
         .  ()   .   .   .   .   .   .   .   .   .   .   .   .   .
         .   .  @@   .   .   .   .   .   .   .   .   .   .   .   .
       .   .  @@  @@  ()   .   .   .   .   .   .   .   .   .   .   .
       .   .  @@  @@  ()   .   .   ./\ .   .   .   .   .   .   .   .
     .   .   .  @@   .   .   .   . /e5\  .   .   .   .   .   .   .   .
     .   .  ()   .   .   .   .   ./ e4 \ .   .   .   .   .   .   .   .
   .   .   .  ()   .   .   .   . /d4  f4\  .   .   .   .   .   .   .   .
   .   .   .   .   .   .   .   ./ d3  f3 \ .   .   .   .   .   .   .   .
 .   .   .   .   .   .   .   . /c3  e3  g3\  .   .   .   .   .   .   .   .
 .   .   .   .   .   .   .   ./ c2  e2  g2 \()   .   .   .   .   .   .   .
   .   .   .   .   .   .   . /b2  d2  f2  ()\  .   .   .   .   .   .   .
   .   .   .   .   .   .   ./ b1  d1  f1  h1 \@@   .   .   .   .   .   .
     .   .   .   .   .   . /a1__c1__e1__g1__@@\ @@  ()   .   .   .   .
     .   .   .   .   .   .   .   .   .   .  @@  @@  ()   .   .   .   .
       .   .   .   .   .   .   .   .   .   .  @@   .   .   .   .   .
       .   .   .   .   .   .   .   .   .  ()   .   .   .   .   .   .
         .   .   .   .   .   .   .   .   .  ()   .   .   .   .   .
         .   .   .   .   .   .   .   .   .   .   .   .   .   .   .
           .   .   .   .   .   .   .   .   .   .   .   .   .   .
Player 2 plays ruby on i1: 2 points
  ring i1 +2
Player 1     0   tube ready    () [] [] () [] [] <> () <> () ()
Player 2     2   tube ready    () <> [] () [] <> [] () () [] ()
Player 1, turn 2 of 12: where does your ruby () go?

           .   .   .   .   .   .   .   .   .   .   .   .   .   .
         .   .  @@   .   .   .   .   .   .   .   .   .   .   .   .
         .  @@  @@  @@   .   .   .   .   .   .   .   .   .   .   .
       .   .  @@  @@   .   .   .   .   .   .   .   .   .   .   .   .
       .   .  @@  @@   .   .   .   ./\ .   .   .   .   .   .   .   .
     .   .  @@  @@  @@   .   .   . /e5\  .   .   .   .   .   .   .   .
     .   .   .  @@   .   .   .   ./ e4 \ .   .   .   .   .   .   .   .
   .   .   .   .   .   .   .   . /d4  f4\  .   .   .   .   .   .   .   .
   .   .   .   .   .   .   .   ./ d3  f3 \ .   .   .   .   .   .   .   .
 .   .   .   .   .   .   .   . /c3  e3  g3\  .   .   .   .   .   .   .   .
 .   .   .   .   .   .   .   ./ c2  e2  g2 \ .   .   .   .   .   .   .   .
   .   .   .   .   .   .   . /b2  d2  f2  h2\ @@   .   .   .   .   .   .
   .   .   .   .   .   .   ./ b1  d1  f1  @@ \@@  @@   .   .   .   .   .
     .   .   .   .   .   . /a1__c1__e1__g1__@@\ @@   .   .   .   .   .
     .   .   .   .   .   .   .   .   .   .  @@  @@   .   .   .   .   .
       .   .   .   .   .   .   .   .   .  @@  @@  @@   .   .   .   .
       .   .   .   .   .   .   .   .   .   .  @@   .   .   .   .   .
         .   .   .   .   .   .   .   .   .   .   .   .   .   .   .
         .   .   .   .   .   .   .   .   .   .   .   .   .   .   .
           .   .   .   .   .   .   .   .   .   .   .   .   .   .
Player 1 plays a tumble to the bottom: 2 points
  row h1 i1 +2
Player 1     2   tube turned   () [] [] () [] [] <> () <> () ()
Player 2     2   tube ready    () <> [] () [] <> [] () () [] ()
Player 2, turn 2 of 12: where does your ruby () go?

           .  ()   .   .   .   .   .   .   .   .   .   .   .   .
         .  ()   .   .   .   .   .   .   .   .   .   .   .   .   .
         .   .  @@   .   .   .   .   .   .   .   .   .   .   .   .
       .   .  @@  @@  ()   .   .   .   .   .   .   .   .   .   .   .
       .   .  @@  @@  ()   .   .   ./\ .   .   .   .   .   .   .   .
     .   .   .  @@   .   .   .   . /e5\  .   .   .   .   .   .   .   .
     .   .  ()   .   .   .   .   ./ e4 \ .   .   .   .   .   .   .   .
   .   .   .  ()   .   .   .   . /d4  f4\  .   .   .   .   .   .   .   .
   .   .   .   .   .   .   .   ./ d3  f3 \ .   .   .   .   .   .   .   .
 .   .   .   .   .   .   .   . /c3  e3  g3\  .   .   .   .   .   .   .   .
 .   .   .   .   .   .   .   ./ c2  e2  g2 \()   .   .   .   .   .   .   .
   .   .   .   .   .   .   . /b2  d2  f2  ()\  .   .   .   .   .   .   .
   .   .   .   .   .   .   ./ b1  d1  f1  h1 \@@   .   .   .   .   .   .
     .   .   .   .   .   . /a1__c1__e1__g1__@@\ @@  ()   .   .   .   .
     .   .   .   .   .   .   .   .   .   .  @@  @@  ()   .   .   .   .
       .   .   .   .   .   .   .   .   .   .  @@   .   .   .   .   .
       .   .   .   .   .   .   .   .   .  ()   .   .   .   .   .   .
         .   .   .   .   .   .   .   .   .  ()   .   .   .   .   .
         .   .   .   .   .   .   .   .   .   .   .   .   .   .   .
           .   .   .   .   .   .   .   .   .   .   .   .   .   .
Player 1 takes back a tumble to the bottom
Player 1     0   tube ready    () [] [] () [] [] <> () <> () ()
Player 2     2   tube ready    () <> [] () [] <> [] () () [] ()
Player 1, turn 2 of 12: where does your ruby () go?

           .   .   .   .   .  ()   .   .   .   .   .   .   .   .
         .   .   .   .   .   .   .   .   .   .   .   .   .   .   .
         .   .  @@   .   .   .   .   .   .  ()   .   .   .   .   .
       .   .  @@  @@   .   .   .   .   .   .   .   .   .   .   .   .
       .   .  @@  @@   .   .   .   ./\ .   .   .   .   .   .   .   .
     .   .   .  @@   .   .   .   . /e5\  .  ()   .   .   .   .   .   .
     .   .   .   .   .   .   .   ./ e4 \ .   .   .   .   .   .   .   .
   .   .   .   .   .   .   .  () /d4  f4\  .   .   .   .   .   .   .   .
   .   .   .   .   .   .   .   ./ ()  f3 \ .   .   .   .   .   .   .   .
 .  ()   .   .   .   .   .   . /c3  e3  g3\  .   .   .   .   .  ()   .   .
()   .   .   .   .   .   .   ./ c2  e2  g2 \ .   .   .   .  ()   .   .   .
   .   .   .   .   .   .   . /b2  d2  f2  h2\  .   .   .   .   .   .   .
   .   .   .  ()   .   .   ./ b1  d1  f1  h1 \@@   .   .   .   .   .   .
     .   .   .   .   .   . /a1__c1__e1__g1__@@\ @@   .   .   .   .   .
     .   .   .   .   .   .   .   .   .   .  @@  @@   .   .   .   .   .
       .   .  ()   .   .   .   .   .   .   .  @@   .   .   .   .   .
       .   .   .   .   .   .   .   .   .   .   .   .   .   .   .   .
         .   .   .   .   .   .   .   .   .   .   .   .   .  ()   .
         .   .   .   .   .   .   .   .   .   .   .   .   .   .  ()
           .   .   .   .   .   .  ()   .   .   .   .   .   .   .
Player 1 plays a tumble to the left: 0 points
Player 1     0   tube turned   () [] [] () [] [] <> () <> () ()
Player 2     2   tube ready    () <> [] () [] <> [] () () [] ()
Player 2, turn 2 of 12: where does your ruby () go?

           .  ()   .   .   .   .   .   .   .   .   .   .   .   .
         .  ()   .   .   .   .   .   .   .   .   .   .   .   .   .
         .   .  @@   .   .   .   .   .   .   .   .   .   .   .   .
       .   .  @@  @@  ()   .   .   .   .   .   .   .   .   .   .   .
       .   .  @@  @@  ()   .   .   ./\ .   .   .   .   .   .   .   .
     .   .   .  @@   .   .   .   . /e5\  .   .   .   .   .   .   .   .
     .   .  ()   .   .   .   .   ./ e4 \ .   .   .   .   .   .   .   .
   .   .   .  ()   .   .   .   . /d4  f4\  .   .   .   .   .   .   .   .
   .   .   .   .   .   .   .   ./ d3  f3 \ .   .   .   .   .   .   .   .
 .   .   .   .   .   .   .   . /c3  e3  g3\  .   .   .   .   .   .   .   .
 .   .   .   .   .   .   .   ./ c2  e2  g2 \()   .   .   .   .   .   .   .
   .   .   .   .   .   .   . /b2  d2  f2  ()\  .   .   .   .   .   .   .
   .   .   .   .   .   .   ./ b1  d1  f1  h1 \@@   .   .   .   .   .   .
     .   .   .   .   .   . /a1__c1__e1__g1__@@\ @@  ()   .   .   .   .
     .   .   .   .   .   .   .   .   .   .  @@  @@  ()   .   .   .   .
       .   .   .   .   .   .   .   .   .   .  @@   .   .   .   .   .
       .   .   .   .   .   .   .   .   .  ()   .   .   .   .   .   .
         .   .   .   .   .   .   .   .   .  ()   .   .   .   .   .
         .   .   .   .   .   .   .   .   .   .   .   .   .   .   .
           .   .   .   .   .   .   .   .   .   .   .   .   .   .
Player 1 takes back a tumble to the left
Player 1     0   tube ready    () [] [] () [] [] <> () <> () ()
Player 2     2   tube ready    () <> [] () [] <> [] () () [] ()
Player 1, turn 2 of 12: where does your ruby () go?

           .   .   .   .   .   .   .   .   .   .   .   .   .   .
         .   .  @@   .   .   .   .   .   .   .   .   .   .   .   .
         .  @@  @@  @@   .   .   .   .   .   .   .   .   .   .   .
       .   .  @@  @@   .   .   .   .   .   .   .   .   .   .   .   .
       .   .  @@  @@   .   .   .   ./\ .   .   .   .   .   .   .   .
     .   .  @@  @@  @@   .   .   . /e5\  .   .   .   .   .   .   .   .
     .   .   .  @@   .   .   .   ./ e4 \ .   .   .   .   .   .   .   .
   .   .   .   .   .   .   .   . /d4  f4\  .   .   .   .   .   .   .   .
   .   .   .   .   .   .   .   ./ d3  f3 \ .   .   .   .   .   .   .   .
 .   .   .   .   .   .   .   . /c3  e3  g3\  .   .   .   .   .   .   .   .
 .   .   .   .   .   .   .   ./ c2  e2  g2 \ .   .   .   .   .   .   .   .
   .   .   .   .   .   .   . /b2  d2  f2  h2\ @@   .   .   .   .   .   .
   .   .   .   .   .   .   ./ b1  d1  f1  @@ \@@  @@   .   .   .   .   .
     .   .   .   .   .   . /a1__c1__e1__g1__@@\ @@   .   .   .   .   .
     .   .   .   .   .   .   .   .   .   .  @@  @@   .   .   .   .   .
       .   .   .   .   .   .   .   .   .  @@  @@  @@   .   .   .   .
       .   .   .   .   .   .   .   .   .   .  @@   .   .   .   .   .
         .   .   .   .   .   .   .   .   .   .   .   .   .   .   .
         .   .   .   .   .   .   .   .   .   .   .   .   .   .   .
           .   .   .   .   .   .   .   .   .   .   .   .   .   .
Player 1 plays a tumble to the bottom: 2 points
  row h1 i1 +2
Player 1     2   tube turned   () [] [] () [] [] <> () <> () ()
Player 2     2   tube ready    () <> [] () [] <> [] () () [] ()
Player 2, turn 2 of 12: where does your ruby () go?
1. Player 1 plays ruby on h2: 0 points (0 to 0)
2. Player 2 plays ruby on i1: 2 points (0 to 2)
3. Player 1 plays a tumble to the bottom: 2 points (2 to 2)
Player 2, turn 2 of 12: where does your ruby () go?
The game is left unfinished.
