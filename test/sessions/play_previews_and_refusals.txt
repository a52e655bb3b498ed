Beads Among Three Mirrors, deal 3
Make rings of six and rows of five in one color. Reflections count.
Type a cell's name, such as e3, or help for the rules and commands.

           .   .   .   .   .   .   .   .   .   .   .   .   .   .
         .   .   .   .   .   .   .   .   .   .   .   .   .   .   .
         .   .   .   .   .   .   .   .   .   .   .   .   .   .   .
       .   .   .   .   .   .   .   .   .   .   .   .   .   .   .   .
       .   .   .   .   .   .   .   ./\ .   .   .   .   .   .   .   .
     .   .   .   .   .   .   .   . /e5\  .   .   .   .   .   .   .   .
     .   .   .   .   .   .   .   ./ e4 \ .   .   .   .   .   .   .   .
   .   .   .   .   .   .   .   . /d4  f4\  .   .   .   .   .   .   .   .
   .   .   .   .   .   .   .   ./ d3  f3 \ .   .   .   .   .   .   .   .
 .   .   .   .   .   .   .   . /c3  e3  g3\  .   .   .   .   .   .   .   .
 .   .   .   .   .   .   .   ./ c2  e2  g2 \ .   .   .   .   .   .   .   .
   .   .   .   .   .   .   . /b2  d2  f2  h2\  .   .   .   .   .   .   .
   .   .   .   .   .   .   ./ b1  d1  f1  h1 \ .   .   .   .   .   .   .
     .   .   .   .   .   . /a1__c1__e1__g1__i1\  .   .   .   .   .   .
     .   .   .   .   .   .   .   .   .   .   .   .   .   .   .   .   .
       .   .   .   .   .   .   .   .   .   .   .   .   .   .   .   .
       .   .   .   .   .   .   .   .   .   .   .   .   .   .   .   .
         .   .   .   .   .   .   .   .   .   .   .   .   .   .   .
         .   .   .   .   .   .   .   .   .   .   .   .   .   .   .
           .   .   .   .   .   .   .   .   .   .   .   .   .   .
Player 1     0   tube ready    [] () () <> <> () [] () () () [] []
Player 2     0   tube ready    () () () () () <> [] () [] <> [] []
Player 1, turn 1 of 12: where does your aqua [] go?
No loose bead would fall that way.
Player 1, turn 1 of 12: where does your aqua [] go?
           .   .   .   .   .   .   .   .   .   .   .   .   .   .
         .   .   .   .   .   .   .   .   .   .   .   .   .   .   .
         .   .   .   .   .   .   .  ##   .   .   .   .   .   .   .
       .   .   .   .   .   .   .  ##  ##   .   .   .   .   .   .   .
       .   .   .   .   .   .   .  ##/\##   .   .   .   .   .   .   .
     .   .   .   .   .   .   .   . /##\  .   .   .   .   .   .   .   .
     .   .   .   .   .   .   .   ./ e4 \ .   .   .   .   .   .   .   .
   .   .   .   .   .   .   .   . /d4  f4\  .   .   .   .   .   .   .   .
   .   .   .   .   .   .   .   ./ d3  f3 \ .   .   .   .   .   .   .   .
 .   .   .   .   .   .   .   . /c3  e3  g3\  .   .   .   .   .   .   .   .
 .   .   .   .   .   .   .   ./ c2  e2  g2 \ .   .   .   .   .   .   .   .
   .   .   .   .   .   .   . /b2  d2  f2  h2\  .   .   .   .   .   .   .
   .  ##   .   .   .   .   ./ b1  d1  f1  h1 \ .   .   .   .   .  ##   .
    ##  ##   .   .   .   . /a1__c1__e1__g1__i1\  .   .   .   .  ##  ##
    ##  ##   .   .   .   .   .   .   .   .   .   .   .   .   .  ##  ##
      ##   .   .   .   .   .   .   .   .   .   .   .   .   .   .  ##
       .   .   .   .   .   .   .   .   .   .   .   .   .   .   .   .
         .   .   .   .   .   .   .   .   .   .   .   .   .   .   .
         .   .   .   .   .   .   .   .   .   .   .   .   .   .   .
           .   .   .   .   .   .   .   .   .   .   .   .   .   .
Preview of aqua on e5: 2 points
  ring e5 +2
Player 1, turn 1 of 12: where does your aqua [] go?

           .   .   .   .   .   .   .   .   .   .   .   .   .   .
         .   .   .   .   .  []   .   .   .  []   .   .   .   .   .
         .   .   .   .   .   .   .   .   .   .   .   .   .   .   .
       .   .   .   .   .   .   .   .   .   .   .   .   .   .   .   .
       .   .   .   .   .   .   .   ./\ .   .   .   .   .   .   .   .
     .   .   .   .   .   .   .   . /e5\  .   .   .   .   .   .   .   .
     .   .   .   .   .   .  []   ./ e4 \ .  []   .   .   .   .   .   .
   .   .   .   .   .   .   .   . /d4  f4\  .   .   .   .   .   .   .   .
   .  []   .   .   .   .   .   ./ d3  f3 \ .   .   .   .   .   .  []   .
 .   .   .   .   .   .   .   . /c3  []  g3\  .   .   .   .   .   .   .   .
 .   .   .   .   .   .   .   ./ c2  e2  g2 \ .   .   .   .   .   .   .   .
   .   .   .  []   .   .   . /b2  d2  f2  h2\  .   .   .  []   .   .   .
   .   .   .   .   .   .   ./ b1  d1  f1  h1 \ .   .   .   .   .   .   .
     .   .   .   .   .   . /a1__c1__e1__g1__i1\  .   .   .   .   .   .
     .   .   .   .   .   .   .   .   .   .   .   .   .   .   .   .   .
       .   .   .   .   .   .   .   .   .   .   .   .   .   .   .   .
       .   .  []   .   .   .   .   .   .   .   .   .   .  []   .   .
         .   .   .   .   .   .   .   .   .   .   .   .   .   .   .
         .   .   .   .   .   .   .  []   .   .   .   .   .   .   .
           .   .   .   .   .   .   .   .   .   .   .   .   .   .
Player 1 plays aqua on e3: 0 points
Player 1     0   tube ready    () () <> <> () [] () () () [] []
Player 2     0   tube ready    () () () () () <> [] () [] <> [] []
Player 2, turn 1 of 12: where does your ruby () go?
That cell already has a bead.
Player 2, turn 1 of 12: where does your ruby () go?
That cell already has a bead.
Player 2, turn 1 of 12: where does your ruby () go?
           .   .   .   .   .   .   .   .  []   .   .   .   .   .
         .   .   .   .   .   .   .   .   .   .   .   .   .   .   .
         .   .   .   .   .  []   .   .   .   .   .   .   .   .   .
       .   .   .   .   .   .   .   .   .   .   .   .   .   .   .   .
       .   .   .   .   .   .   .   ./\ .   .   .   .   .   .   .   .
     .   .   .   .   .   .  []   . /e5\  .   .   .   .   .   .   .   .
     .   .   .   .   .   .   .   ./ e4 \ .   .   .   .   .   .   .   .
   .   .   .   .   .   .   .   . /d4  f4\ []   .   .   .   .   .   .   .
   .   .   .   .   .   .   .   ./ d3  [] \ .   .   .   .   .   .   .   .
 .   .  []   .   .   .   .   . /c3  e3  g3\  .   .   .   .   .   .  []   .
 .   .   .  []   .   .   .   ./ c2  e2  g2 \ .   .   .   .   .   .   .  []
   .   .   .   .   .   .   . /b2  d2  f2  h2\  .   .   .   .   .   .   .
   .   .   .   .   .   .   ./ b1  d1  f1  h1 \ .   .   .  []   .   .   .
     .   .   .   .   .   . /a1__c1__e1__g1__i1\  .   .   .   .   .   .
     .   .   .   .   .   .   .   .   .   .   .   .   .   .   .   .   .
       .   .   .   .   .   .   .   .   .   .   .   .   .  []   .   .
       .   .   .   .   .   .   .   .   .   .   .   .   .   .   .   .
         .  []   .   .   .   .   .   .   .   .   .   .   .   .   .
        []   .   .   .   .   .   .   .   .   .   .   .   .   .   .
           .   .   .   .   .   .   .  []   .   .   .   .   .   .
Preview of a tumble to the right: 0 points
Player 2, turn 1 of 12: where does your ruby () go?

           .   .   .   .   .   .   .   .  []   .   .   .   .   .
         .   .   .   .   .   .   .   .   .   .   .   .   .   .   .
         .   .   .   .   .  []   .   .   .   .   .   .   .   .   .
       .   .   .   .   .   .   .   .   .   .   .   .   .   .   .   .
       .   .   .   .   .   .   .   ./\ .   .   .   .   .   .   .   .
     .   .   .   .   .   .  []   . /e5\  .   .   .   .   .   .   .   .
     .   .   .   .   .   .   .   ./ e4 \ .   .   .   .   .   .   .   .
   .   .   .   .   .   .   .   . /d4  f4\ []   .   .   .   .   .   .   .
   .   .   .   .   .   .   .   ./ d3  [] \ .   .   .   .   .   .   .   .
 .   .  []   .   .   .   .   . /c3  e3  g3\  .   .   .   .   .   .  []   .
 .   .   .  []   .   .   .   ./ c2  e2  g2 \ .   .   .   .   .   .   .  []
   .   .   .   .   .   .   . /b2  d2  f2  h2\  .   .   .   .   .   .   .
   .   .   .   .   .   .   ./ b1  d1  f1  h1 \ .   .   .  []   .   .   .
     .   .   .   .   .   . /a1__c1__e1__g1__i1\  .   .   .   .   .   .
     .   .   .   .   .   .   .   .   .   .   .   .   .   .   .   .   .
       .   .   .   .   .   .   .   .   .   .   .   .   .  []   .   .
       .   .   .   .   .   .   .   .   .   .   .   .   .   .   .   .
         .  []   .   .   .   .   .   .   .   .   .   .   .   .   .
        []   .   .   .   .   .   .   .   .   .   .   .   .   .   .
           .   .   .   .   .   .   .  []   .   .   .   .   .   .
Player 2 plays a tumble to the right: 0 points
Player 1     0   tube ready    () () <> <> () [] () () () [] []
Player 2     0   tube turned   () () () () () <> [] () [] <> [] []
Player 1, turn 2 of 12: where does your ruby () go?
That isn't a cell or a command. Type help for a list.
Player 1, turn 2 of 12: where does your ruby () go?

           .   .   .   .   .   .   .   .  []   .  ()   .   .   .
         .   .   .   .   .   .   .   .   .   .   .   .   .   .   .
         .   .   .   .   .  []   .   .   .   .   .   .   .   .  ()
       .   .   .   .   .   .   .   .   .   .   .   .   .   .   .   .
       .   .   .   .   .   .   .   ./\ .   .   .   .   .   .   .   .
    ()   .   .   .   .   .  []   . /e5\  .   .   .   .   .   .  ()   .
     .   .   .   .   .   .   .   ./ e4 \ .   .   .   .   .   .   .   .
   .   .   .   .   .   .   .   . /d4  f4\ []   .  ()   .   .   .   .   .
   .   .   .   .   .   .   .   ./ d3  [] \ .   .   .  ()   .   .   .   .
 .   .  []   .   .   .  ()   . /c3  e3  g3\  .   .   .   .   .   .  []   .
 .   .   .  []   .  ()   .   ./ c2  e2  g2 \ .   .   .   .   .   .   .  []
   .   .   .   .   .   .   . /b2  d2  f2  h2\  .   .   .   .   .   .   .
   .   .   .   .   .   .   ./ b1  ()  f1  h1 \ .   .   .  []   .   .   .
     .   .   .   .   .   . /a1__c1__e1__g1__i1\  .   .   .   .   .   .
     .   .   .   .   .   .   .   .   .   .   .   .   .   .   .   .   .
       .   .   .   .   .   .   .  ()   .   .   .   .   .  []   .   .
       .   .   .   .   .   .   .   .   .   .   .   .   .   .   .   .
         .  []   .  ()   .   .   .   .   .   .   .   .   .   .   .
        []   .   .   .  ()   .   .   .   .   .   .   .   .   .   .
           .   .   .   .   .   .   .  []   .   .   .  ()   .   .
Player 1 plays ruby on d1: 0 points
Player 1     0   tube ready    () <> <> () [] () () () [] []
Player 2     0   tube turned   () () () () () <> [] () [] <> [] []
Player 2, turn 2 of 12: where does your ruby () go?
You've already had your one turn of the tube.
Player 2, turn 2 of 12: where does your ruby () go?

           .   .   .   .   .   .   .   .  []   .  ()   .   .   .
         .   .   .   .   .   .   .   .   .   .   .   .   .   .   .
         .   .   .   .   .  []   .   .   .   .   .   .   .   .  ()
       .   .   .   .   .   .   .   .   .   .   .   .   .   .   .   .
       .   .   .   .   .   .   .   ./\ .   .   .   .   .   .   .   .
    ()   .   .   .   .   .  []   . /e5\  .   .   .   .   .   .  ()   .
     .   .   .   .   .   .   .   ./ e4 \ .   .   .   .   .   .   .   .
   .   .   .   .   .   .   .   . /d4  f4\ []   .  ()   .   .   .   .   .
   .   .   .   .   .   .   .   ./ d3  [] \ .   .   .  ()   .   .   .   .
 .   .  []   .   .   .  ()   . /c3  e3  g3\  .   .   .   .   .   .  []   .
 .   .   .  []   .  ()   .   ./ c2  e2  g2 \ .   .   .   .   .   .   .  []
   .   .   .   .   .   .   . /b2  d2  f2  h2\  .   .   .   .   .   .   .
   .   .   .   .   .   .   ./ b1  ()  f1  h1 \ .   .   .  []   .   .   .
     .   .   .   .   .   . /a1__c1__e1__g1__i1\  .   .   .   .   .   .
     .   .   .   .   .   .   .   .   .   .   .   .   .   .   .   .   .
       .   .   .   .   .   .   .  ()   .   .   .   .   .  []   .   .
       .   .   .   .   .   .   .   .   .   .   .   .   .   .   .   .
         .  []   .  ()   .   .   .   .   .   .   .   .   .   .   .
        []   .   .   .  ()   .   .   .   .   .   .   .   .   .   .
           .   .   .   .   .   .   .  []   .   .   .  ()   .   .
Player 1     0   tube ready    () <> <> () [] () () () [] []
Player 2     0   tube turned   () () () () () <> [] () [] <> [] []
Player 2, turn 2 of 12: where does your ruby () go?
The game is left unfinished.
