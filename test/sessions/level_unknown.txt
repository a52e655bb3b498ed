Beads Among Three Mirrors, deal 7
Make rings of six and rows of five in one color. Reflections count.
Type a cell's name, such as e3, or help for the rules and commands.

           .   .   .   .   .   .   .   .   .   .   .   .   .   .
         .   .   .   .   .   .   .   .   .   .   .   .   .   .   .
         .   .   .   .   .   .   .   .   .   .   .   .   .   .   .
       .   .   .   .   .   .   .   .   .   .   .   .   .   .   .   .
       .   .   .   .   .   .   .   ./\ .   .   .   .   .   .   .   .
     .   .   .   .   .   .   .   . /e5\  .   .   .   .   .   .   .   .
     .   .   .   .   .   .   .   ./ e4 \ .   .   .   .   .   .   .   .
   .   .   .   .   .   .   .   . /d4  f4\  .   .   .   .   .   .   .   .
   .   .   .   .   .   .   .   ./ d3  f3 \ .   .   .   .   .   .   .   .
 .   .   .   .   .   .   .   . /c3  e3  g3\  .   .   .   .   .   .   .   .
 .   .   .   .   .   .   .   ./ c2  e2  g2 \ .   .   .   .   .   .   .   .
   .   .   .   .   .   .   . /b2  d2  f2  h2\  .   .   .   .   .   .   .
   .   .   .   .   .   .   ./ b1  d1  f1  h1 \ .   .   .   .   .   .   .
     .   .   .   .   .   . /a1__c1__e1__g1__i1\  .   .   .   .   .   .
     .   .   .   .   .   .   .   .   .   .   .   .   .   .   .   .   .
       .   .   .   .   .   .   .   .   .   .   .   .   .   .   .   .
       .   .   .   .   .   .   .   .   .   .   .   .   .   .   .   .
         .   .   .   .   .   .   .   .   .   .   .   .   .   .   .
         .   .   .   .   .   .   .   .   .   .   .   .   .   .   .
           .   .   .   .   .   .   .   .   .   .   .   .   .   .
Player       0   tube ready    () <> () () () () [] [] [] <> () []
Computer     0   tube ready    () [] () [] () () () [] () <> <> []
Player, turn 1 of 12: where does your ruby () go?

           .   .   .   .   .   .   .   .   .   .   .   .   .  ()
         .   .   .   .   .   .   .   .   .   .   .   .   .   .   .
         .   .   .   .   .   .   .  @@   .   .  ()   .   .   .   .
       .   .   .   .   .   .   .  @@  @@   .   .   .   .   .   .   .
       .   .   .   .   .   .   .  @@/\@@   .   .   .   .   .   .   .
     .   .   .   .   .   .   .   . /@@\  .   .  ()   .   .   .   .   .
     .   .   .   .   .   .   .   ./ e4 \ .   .   .   .   .   .   .   .
  ()   .   .   .   .   .   .   . /d4  f4\  .   .   .   .   .  ()   .   .
   .   .   .   .   .   .   .   ./ d3  f3 \ .   .   .   .  ()   .   .   .
 .   .   .   .   .   .   .  () /c3  e3  g3\  .   .   .   .   .   .   .   .
 .   .   .   .   .   .   .   ./ ()  e2  g2 \ .   .   .   .   .   .   .   .
   .   .   .   .   .   .   . /b2  d2  f2  h2\  .   .   .   .   .   .   .
   .  @@   .   .  ()   .   ./ b1  d1  f1  h1 \ .   .   .   .   .  @@   .
    @@  @@   .   .   .   . /a1__c1__e1__g1__i1\  .   .   .   .  @@  @@
    @@  @@   .   .   .   .   .   .   .   .   .   .   .   .   .  @@  @@
      @@   .   .  ()   .   .   .   .   .   .   .   .   .   .   .  @@
       .   .   .   .   .   .   .   .   .   .   .   .   .   .   .   .
         .   .   .   .   .   .  ()   .   .   .   .   .   .   .   .
         .   .   .   .   .  ()   .   .   .   .   .   .   .   .   .
           .   .   .   .   .   .   .   .   .   .   .   .  ()   .
Player plays ruby on c2: 0 points
Computer plays ruby on e5: 2 points
  ring e5 +2
Player       0   tube ready    <> () () () () [] [] [] <> () []
Computer     2   tube ready    [] () [] () () () [] () <> <> []
Player, turn 2 of 12: where does your gold <> go?

           .   .   .   .   .   .   .   .   .   .   .   .   .  ()
         .   .   .   .   .   .   .   .   .   .   .   .   .   .   .
         .   .   .   .   .   .   .  @@   .   .  ()   .  ##   .   .
      <>   .   .   .   .   .   .  @@  @@   .   .   .  ##  ##   .  <>
      <>   .   .   .   .   .   .  @@/\@@   .   .   .  ##  ##   .  <>
     .   .   .   .   .   .   .   . /@@\  .   .  ()   .  ##   .   .   .
     .   .   .   .   .   .   .   ./ e4 \ .   .   .   .   .   .   .   .
  ()   .   .   .   .   .   .   . /d4  f4\  .   .   .   .   .  ()   .   .
   .   .   .   .   .  <>   .   ./ d3  f3 \ .   .  <>   .  ()   .   .   .
 .   .   .   .   .  <>   .  () /c3  e3  g3\  .   .  <>   .   .   .   .   .
 .   .   .   .   .   .   .   ./ ()  e2  g2 \ .   .   .   .   .   .   .   .
   .   .   .   .   .   .   . /b2  d2  f2  h2\  .   .   .   .   .   .   .
   .  @@   .   .  ()   .  ##/ b1  d1  f1  h1 \ .   .   .   .   .  @@   .
    @@  @@   .   .   .  ## /##__c1__<>__g1__i1\  .   .   .   .  @@  @@
    @@  @@   .   .   .  ##  ##   .  <>   .   .   .   .   .   .  @@  @@
      @@   .   .  ()   .  ##   .   .   .   .   .   .   .   .   .  @@
       .   .   .   .   .   .   .   .   .   .   .   .   .   .   .   .
         .   .   .   .   .   .  ()   .   .   .   .   .   .   .   .
         .   .   .  <>   .  ()   .   .   .   .   .  <>   .   .   .
           .   .   .  <>   .   .   .   .   .   .  <>   .  ()   .
Player plays gold on e1: 0 points
Computer plays aqua on a1: 2 points
  ring a1 +2
Player       0   tube ready    () () () () [] [] [] <> () []
Computer     4   tube ready    () [] () () () [] () <> <> []
Player, turn 3 of 12: where does your ruby () go?
Choose easy, normal or hard.
Player, turn 3 of 12: where does your ruby () go?
Choose easy, normal or hard.
Player, turn 3 of 12: where does your ruby () go?
Choose easy, normal or hard.
Player, turn 3 of 12: where does your ruby () go?
The level is normal.
Player, turn 3 of 12: where does your ruby () go?

           .  ()   .   .   .   .   .   .   .   .  ()   .   .  ()
         .  ()   .   .   .   .   .   .   .   .   .   .   .   .   .
         .   .   .   .   .   .   .  @@   .   .  ()   .  ##   .  ()
      <>   .   .   .  ()   .   .  @@  @@   .   .   .  ##  ##   .  <>
      <>   .   .   .  ()   .   .  @@/\@@   .   .   .  ##  ##   .  <>
    ()   .   .   .   .   .   .   . /@@\  .   .  ()   .  ##   .  ()   .
     .   .  ()   .   .   .   .   ./ e4 \ .   .   .   .   .   .   .   .
  ()   .   .  ()   .   .   .   . /d4  f4\  .   .  ()   .   .  ()   .   .
   .   .   .   .   .  <>   .   ./ d3  f3 \ .   .  <>  ()  ()   .   .   .
 .   .   .   .   .  <>  ()  () /c3  e3  g3\  .   .  <>   .   .   .   .   .
 .   .   .   .   .  ()   .   ./ ()  e2  g2 \()   .   .   .   .   .   .   .
   .   .   .   .   .   .   . /b2  d2  f2  ()\  .   .   .   .   .   .   .
   .  @@   .   .  ()   .  ##/ b1  ()  f1  h1 \ .   .   .   .   .  @@   .
    @@  @@   .   .   .  ## /##__c1__<>__g1__i1\  .  ()   .   .  @@  @@
    @@  @@   .   .   .  ##  ##   .  <>   .   .   .  ()   .   .  @@  @@
      @@   .   .  ()   .  ##   .  ()   .   .   .   .   .   .   .  @@
       .   .   .   .   .   .   .   .   .  ()   .   .   .   .   .   .
         .   .   .  ()   .   .  ()   .   .  ()   .   .   .   .   .
         .   .   .  <>  ()  ()   .   .   .   .   .  <>   .   .   .
           .   .   .  <>   .   .   .   .   .   .  <>  ()  ()   .
Player plays ruby on h2: 0 points
Computer plays ruby on d1: 0 points
Player       0   tube ready    () () () [] [] [] <> () []
Computer     4   tube ready    [] () () () [] () <> <> []
Player, turn 4 of 12: where does your ruby () go?
The game is left unfinished.
