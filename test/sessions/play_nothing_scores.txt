Beads Among Three Mirrors, deal 9
Make rings of six and rows of five in one color. Reflections count.
Type a cell's name, such as e3, or help for the rules and commands.
Resumed after 9 moves.

          ()   .  ()   .   .   .   .   .   .   .   .   .   .   .
         .   .   .  ()   .   .   .   .   .   .  []   .   .   .  []
         .   .  $$   .  ()   .   .  $$   .   .   .   .  $$   .   .
      []  ()  $$  $$   .  []   .  $$  $$   .  ()   .  $$  $$   .  []
      []  ()  $$  $$   .  []   .  $$/\$$   .  ()   .  $$  $$   .  []
     .   .   .  $$   .  ()   .   . /$$\  .   .   .   .  $$   .   .   .
    []   .   .   .  ()   .   .   ./ e4 \ .   .  []   .   .   .  []   .
   .   .  ()   .  ()   .   .   . /d4  f4\  .   .   .   .   .   .   .  ()
  ()   .  []  ()   .  []  []  ()/ d3  f3 \[]   .  []   .   .  ()   .  []
()   .   .  []   .  []   .   . /()  e3  []\ ()   .  []  []  ()   .   .  []
 .   .   .   .   .   .   .   ./ c2  e2  () \ .  ()   .   .   .   .   .   .
   .   .   .   .  []   .   . /b2  []  f2  h2\  .  ()   .   .   .   .   .
   .  $$   .   .   .   .  $$/ b1  d1  f1  h1 \$$   .  ()   .   .  $$   .
    $$  $$   .  ()   .  $$ /$$__c1__[]__()__$$\ $$   .  []   .  $$  $$
    $$  $$   .  ()   .  $$  $$   .  []  ()  $$  $$   .  []   .  $$  $$
      $$   .   .   .   .  $$   .   .   .   .  $$   .  ()   .   .  $$
       .   .   .  []   .   .   .  []   .   .   .  ()   .   .   .   .
         .   .   .   .   .   .   .   .  ()   .  ()   .   .   .   .
         .  []   .  []   .   .  ()   .  []  ()   .  []  []  ()   .
          []  ()   .  []  []  ()   .   .  []   .  []   .   .  ()
Player 1     4   tube ready    () () [] [] () () ()
Player 2     2   tube ready    () () () [] [] [] () <>
Player 2, turn 5 of 12: where does your ruby () go?
No move scores right now.
Player 2, turn 5 of 12: where does your ruby () go?

          ()   .  ()   .   .   .   .   .   .   .   .   .   .   .
         .   .   .  ()   .   .   .   .   .   .  []   .   .   .  []
         .   .  $$   .  ()   .   .  $$   .   .   .   .  $$   .   .
      []  ()  $$  $$   .  []   .  $$  $$   .  ()   .  $$  $$   .  []
      []  ()  $$  $$   .  []   .  $$/\$$   .  ()   .  $$  $$   .  []
     .   .   .  $$   .  ()   .   . /$$\  .   .   .   .  $$   .   .   .
    []   .   .   .  ()   .   .   ./ e4 \ .   .  []   .   .   .  []   .
   .   .  ()   .  ()   .   .   . /d4  f4\  .   .   .   .   .   .   .  ()
  ()   .  []  ()   .  []  []  ()/ d3  f3 \[]   .  []   .   .  ()   .  []
()   .   .  []   .  []   .   . /()  e3  []\ ()   .  []  []  ()   .   .  []
 .   .   .   .   .   .   .   ./ c2  e2  () \ .  ()   .   .   .   .   .   .
   .   .   .   .  []   .   . /b2  []  f2  h2\  .  ()   .   .   .   .   .
   .  $$   .   .   .   .  $$/ b1  d1  f1  h1 \$$   .  ()   .   .  $$   .
    $$  $$   .  ()   .  $$ /$$__c1__[]__()__$$\ $$   .  []   .  $$  $$
    $$  $$   .  ()   .  $$  $$   .  []  ()  $$  $$   .  []   .  $$  $$
      $$   .   .   .   .  $$   .   .   .   .  $$   .  ()   .   .  $$
       .   .   .  []   .   .   .  []   .   .   .  ()   .   .   .   .
         .   .   .   .   .   .   .   .  ()   .  ()   .   .   .   .
         .  []   .  []   .   .  ()   .  []  ()   .  []  []  ()   .
          []  ()   .  []  []  ()   .   .  []   .  []   .   .  ()
Player 1     4   tube ready    () () [] [] () () ()
Player 2     2   tube ready    () () () [] [] [] () <>
Player 2, turn 5 of 12: where does your ruby () go?
The game is left unfinished.
