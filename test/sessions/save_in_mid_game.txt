Beads Among Three Mirrors, deal 7
Make rings of six and rows of five in one color. Reflections count.
Type a cell's name, such as e3, or help for the rules and commands.

           .   .   .   .   .   .   .   .   .   .   .   .   .   .
         .   .   .   .   .   .   .   .   .   .   .   .   .   .   .
         .   .   .   .   .   .   .  @@   .   .   .   .   .   .   .
       .   .   .   .   .   .   .  @@  @@   .   .   .   .   .   .   .
       .   .   .   .   .   .   .  @@/\@@   .   .   .   .   .   .   .
     .   .   .   .   .   .   .   . /@@\  .   .   .   .   .   .   .   .
     .   .   .   .   .   .   .   ./ e4 \ .   .   .   .   .   .   .   .
   .   .   .   .   .   .   .   . /d4  f4\  .   .   .   .   .   .   .   .
   .   .   .   .   .   .   .   ./ d3  f3 \ .   .   .   .   .   .   .   .
 .   .   .   .   .   .   .   . /c3  e3  g3\  .   .   .   .   .   .   .   .
 .   .   .   .   .   .   .   ./ c2  e2  g2 \ .   .   .   .   .   .   .   .
   .   .   .   .   .   .   . /b2  d2  f2  h2\  .   .   .   .   .   .   .
   .  @@   .   .   .   .   ./ b1  d1  f1  h1 \ .   .   .   .   .  @@   .
    @@  @@   .   .   .   . /a1__c1__e1__g1__i1\  .   .   .   .  @@  @@
    @@  @@   .   .   .   .   .   .   .   .   .   .   .   .   .  @@  @@
      @@   .   .   .   .   .   .   .   .   .   .   .   .   .   .  @@
       .   .   .   .   .   .   .   .   .   .   .   .   .   .   .   .
         .   .   .   .   .   .   .   .   .   .   .   .   .   .   .
         .   .   .   .   .   .   .   .   .   .   .   .   .   .   .
           .   .   .   .   .   .   .   .   .   .   .   .   .   .
Computer plays ruby on e5: 2 points
  ring e5 +2
Computer     2   tube ready    <> () () () () [] [] [] <> () []
Player       0   tube ready    () [] () [] () () () [] () <> <> []
Player, turn 1 of 12: where does your ruby () go?
There's no move to take back.
Player, turn 1 of 12: where does your ruby () go?

           .   .   .   .   .   .   .   .   .   .   .   .   .   .
         .   .   .   .   .  ()   .   .   .  ()   .   .   .   .   .
         .   .   .   .   .   .   .  @@   .   .   .   .  $$   .   .
       .   .   .   .   .   .   .  @@  @@   .   .   .  $$  $$   .   .
       .   .   .   .   .   .   .  @@/\@@   .   .   .  $$  $$   .   .
     .   .   .   .   .   .   .   . /@@\  .   .   .   .  $$   .   .   .
     .   .   .   .   .   .  ()   ./ e4 \ .  ()   .   .   .   .   .   .
   .   .   .   .   .   .   .   . /d4  f4\  .   .   .   .   .   .   .   .
   .  ()   .   .   .   .   .   ./ d3  f3 \ .   .   .   .   .   .  ()   .
 .   .   .   .   .   .   .   . /c3  ()  g3\  .   .   .   .   .   .   .   .
 .   .   .   .   .   .   .   ./ c2  e2  g2 \ .   .   .   .   .   .   .   .
   .   .   .  ()   .   .   . /b2  d2  f2  h2\  .   .   .  ()   .   .   .
   .  @@   .   .   .   .  $$/ b1  d1  f1  h1 \ .   .   .   .   .  @@   .
    @@  @@   .   .   .  $$ /$$__c1__e1__g1__i1\  .   .   .   .  @@  @@
    @@  @@   .   .   .  $$  $$   .   .   .   .   .   .   .   .  @@  @@
      @@   .   .   .   .  $$   .   .   .   .   .   .   .   .   .  @@
       .   .  ()   .   .   .   .   .   .   .   .   .   .  ()   .   .
         .   .   .   .   .   .   .   .   .   .   .   .   .   .   .
         .   .   .   .   .   .   .  ()   .   .   .   .   .   .   .
           .   .   .   .   .   .   .   .   .   .   .   .   .   .
Player plays ruby on e3: 0 points
Computer plays gold on a1: 2 points
  ring a1 +2
Computer     4   tube ready    () () () () [] [] [] <> () []
Player       0   tube ready    [] () [] () () () [] () <> <> []
Player, turn 2 of 12: where does your aqua [] go?
Can't save to notes.txt.
Player, turn 2 of 12: where does your aqua [] go?
Can't save to old/Mine.txt.
Player, turn 2 of 12: where does your aqua [] go?
Saving to Mine.txt.
Player, turn 2 of 12: where does your aqua [] go?

           .   .   .   .   .   .   .   .   .   .   .   .   .   .
         .   .   .   .   .  ()   .  @@   .  ()  []   .   .   .  []
         .   .   .   .   .   .  @@  @@  @@   .   .   .  $$   .   .
       .   .   .   .   .   .   .  @@  @@   .   .   .  $$  $$   .   .
       .   .   .   .   .   .   .  @@/\@@   .   .   .  $$  $$   .   .
     .   .   .   .   .   .   .  @@ /@@\ @@   .   .   .  $$   .   .   .
    []   .   .   .   .   .  ()   ./ @@ \ .  ()  []   .   .   .  []   .
   .   .   .   .   .   .   .   . /d4  f4\  .   .   .   .   .   .   .   .
   .  ()   .   .   .   .  []   ./ d3  f3 \ .   .   .   .   .   .  ()   .
 .   .   .   .   .   .   .   . /c3  ()  g3\  .   .   .  []   .   .   .   .
 .   .   .   .   .   .   .   ./ c2  e2  g2 \ .   .   .   .   .   .   .   .
   .  @@   .  ()  []   .   . /b2  []  f2  h2\  .   .   .  ()   .  @@   .
  @@  @@  @@   .   .   .  $$/ b1  d1  f1  h1 \ .   .   .   .  @@  @@  @@
    @@  @@   .   .   .  $$ /$$__c1__e1__g1__i1\  .   .   .   .  @@  @@
    @@  @@   .   .   .  $$  $$   .   .   .   .   .   .   .   .  @@  @@
      @@  @@   .   .   .  $$   .   .   .   .   .   .   .   .  @@  @@
      @@   .  ()  []   .   .   .  []   .   .   .   .   .  ()   .  @@
         .   .   .   .   .   .   .   .   .   .   .   .   .   .   .
         .   .   .   .   .   .   .  ()   .   .   .   .  []   .   .
           .   .   .   .  []   .   .   .   .   .   .   .   .   .
Player plays aqua on d2: 0 points
Computer plays ruby on e4: 2 points
  row e4 e5 +2
Computer     6   tube ready    () () () [] [] [] <> () []
Player       0   tube ready    () [] () () () [] () <> <> []
Player, turn 3 of 12: where does your ruby () go?

          ()   .   .   .   .   .   .  @@   .   .   .   .   .   .
         .   .   .   .   .  ()   .  @@  @@  ()  []   .   .   .  []
         .   .   .   .  ()   .  @@  @@  @@   .   .   .  $$   .   .
       .   .   .   .   .   .  @@  @@  @@   .   .   .  $$  $$   .   .
       .   .   .   .   .   .  @@  @@/\@@   .   .   .  $$  $$   .   .
     .   .   .   .   .  ()   .  @@ /@@\ @@   .   .   .  $$   .   .   .
    []   .   .   .   .   .  ()   ./ @@ \@@  ()  []   .   .   .  []   .
   .   .  ()   .   .   .   .   . /d4  @@\  .   .   .   .   .   .   .  ()
   .  ()   .  ()   .   .  []   ./ d3  f3 \ .   .   .   .   .   .  ()   .
 .   .   .   .   .   .   .   . /c3  ()  g3\ ()   .   .  []   .   .   .   .
 .   .  @@   .   .   .   .   ./ c2  e2  () \ .   .   .   .   .   .  @@   .
   .  @@  @@  ()  []   .   . /b2  []  f2  h2\  .   .   .  ()   .  @@  @@
  @@  @@  @@   .   .   .  $$/ b1  d1  f1  h1 \ .   .  ()   .  @@  @@  @@
    @@  @@   .   .   .  $$ /$$__c1__e1__g1__i1\  .   .   .  @@  @@  @@
    @@  @@   .   .   .  $$  $$   .   .   .   .   .   .   .  @@  @@  @@
      @@  @@   .   .   .  $$   .   .   .   .   .   .  ()   .  @@  @@
      @@  @@  ()  []   .   .   .  []   .   .   .   .   .  ()   .  @@
        @@   .   .   .   .   .   .   .  ()   .   .   .   .   .   .
         .   .   .   .   .   .   .  ()   .  ()   .   .  []   .   .
           .  ()   .   .  []   .   .   .   .   .   .   .   .   .
Player plays ruby on g2: 0 points
Computer plays ruby on f4: 9 points
  ring e4 f4 e5 +6, row e4 f4 e5 +3
Computer    15   tube ready    () () [] [] [] <> () []
Player       0   tube ready    [] () () () [] () <> <> []
Player, turn 4 of 12: where does your aqua [] go?

           .   .   .   .   .   .   .   .   .   .   .   .   .   .
         .   .   .   .   .  ()   .  @@   .  ()  []   .   .   .  []
         .   .   .   .   .   .  @@  @@  @@   .   .   .  $$   .   .
       .   .   .   .   .   .   .  @@  @@   .   .   .  $$  $$   .   .
       .   .   .   .   .   .   .  @@/\@@   .   .   .  $$  $$   .   .
     .   .   .   .   .   .   .  @@ /@@\ @@   .   .   .  $$   .   .   .
    []   .   .   .   .   .  ()   ./ @@ \ .  ()  []   .   .   .  []   .
   .   .   .   .   .   .   .   . /d4  f4\  .   .   .   .   .   .   .   .
   .  ()   .   .   .   .  []   ./ d3  f3 \ .   .   .   .   .   .  ()   .
 .   .   .   .   .   .   .   . /c3  ()  g3\  .   .   .  []   .   .   .   .
 .   .   .   .   .   .   .   ./ c2  e2  g2 \ .   .   .   .   .   .   .   .
   .  @@   .  ()  []   .   . /b2  []  f2  h2\  .   .   .  ()   .  @@   .
  @@  @@  @@   .   .   .  $$/ b1  d1  f1  h1 \ .   .   .   .  @@  @@  @@
    @@  @@   .   .   .  $$ /$$__c1__e1__g1__i1\  .   .   .   .  @@  @@
    @@  @@   .   .   .  $$  $$   .   .   .   .   .   .   .   .  @@  @@
      @@  @@   .   .   .  $$   .   .   .   .   .   .   .   .  @@  @@
      @@   .  ()  []   .   .   .  []   .   .   .   .   .  ()   .  @@
         .   .   .   .   .   .   .   .   .   .   .   .   .   .   .
         .   .   .   .   .   .   .  ()   .   .   .   .  []   .   .
           .   .   .   .  []   .   .   .   .   .   .   .   .   .
Computer takes back ruby on f4
Player takes back ruby on g2
Computer     6   tube ready    () () () [] [] [] <> () []
Player       0   tube ready    () [] () () () [] () <> <> []
Player, turn 3 of 12: where does your ruby () go?
The game is left unfinished.
