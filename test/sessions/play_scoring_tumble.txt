Beads Among Three Mirrors, deal 7
Make rings of six and rows of five in one color. Reflections count.
Type a cell's name, such as e3, or help for the rules and commands.
Resumed after 11 moves.

          <>   .  []   .   .  ()   .  []   .   .  @@  @@   .  ()
         .   .   .  []   .   .   .  @@  []   .   .  @@  ()   .   .
         .   .   .   .  <>   .  @@  @@  @@  ()  ()  ()   .  ()  @@
      @@  []   .   .   .   .  []  @@  @@   .   .   .   .   .  @@  @@
      @@  []   .   .   .   .  []  @@/\@@   .   .   .   .   .  @@  @@
    @@   .   .   .   .  <>   .  @@ /@@\ @@  ()  ()  ()   .  ()  @@   .
     .   .   .   .  []   .   .   ./ @@ \[]   .   .  @@  ()   .   .   .
  ()   .  <>   .  []   .   .  () /d4  []\  .   .  @@  @@   .  ()   .  <>
   .   .   .  <>   .  @@   .   ./ ()  f3 \ .   .  @@  @@  ()   .   .   .
 .  ()   .   .   .  @@  @@  () /c3  e3  g3\ <>   .  @@   .   .  ()   .   .
()   .  []   .   .  @@  @@   ./ ()  e2  <> \ .  []   .   .  ()   .  []   .
   .  @@  []   .   .  @@  () /b2  d2  f2  h2\  .  []   .   .   .  @@  []
  @@  @@  @@  ()  ()  ()   ./ ()  @@  f1  h1 \ .   .  <>   .  @@  @@  @@
    @@  @@   .   .   .   . /a1__@@__@@__[]__i1\  .   .   .  []  @@  @@
    @@  @@   .   .   .   .   .  @@  @@  []   .   .   .   .  []  @@  @@
      @@  @@  ()  ()  ()   .  ()  @@   .   .   .   .  <>   .  @@  @@
      @@  []   .   .  @@  ()   .   .   .   .   .  []   .   .   .  @@
        []   .   .  @@  @@   .  ()   .  <>   .  []   .   .  ()   .
         .   .   .  @@  @@  ()   .   .   .  <>   .  @@   .   .  ()
           .  <>   .  @@   .   .  ()   .   .   .  @@  @@  ()   .
Player 1     4   tube ready    [] [] [] <> () []
Player 2     6   tube ready    () () [] () <> <> []
Player 2, turn 6 of 12: where does your ruby () go?
a1: 22 points
  ring a1 b1 c1 +6, ring a1 +2, row a1 b1 c1 +3
  row a1 b1 c1 d1 +4, row a1 b1 c1 d1 e1 +5, row a1 b1 +2
d4: 13 points
  ring d4 e4 e5 +6, row d3 d4 e4 e5 +4, row d4 e4 e5 +3
b2: 11 points
  row b1 c1 b2 +3, row b1 c1 b2 c2 +4, row b1 c1 d1 b2 +4
d2: 8 points
  row b1 c1 d1 d2 +4, row d1 e1 c2 d2 +4
turn bottom: 8 points
  row b1 c1 d1 d2 +4, row d1 e1 c2 d2 +4
f1: 5 points
  row b1 c1 d1 e1 f1 +5
i1: 2 points
  ring i1 +2
Any other move scores nothing.
Player 2, turn 6 of 12: where does your ruby () go?
          <>   .  []  []   .   .   .   .   .   .  @@  @@   .  @@
         .   .   .  []   .   .   .  @@   .   .  @@  @@  @@   .  @@
        []   .   .   .  <>   .  @@  @@  @@   .  @@  @@   .  @@  @@
      @@  []   .   .   .   .   .  @@  @@   .   .   .   .   .  @@  @@
      @@  []   .   .   .   .   .  @@/\@@   .   .   .   .   .  @@  @@
    @@  []   .   .   .  <>   .  @@ /@@\ @@   .  @@  @@   .  @@  @@  []
    @@   .   .   .  []   .   .   ./ @@ \ .   .  @@  @@  @@   .  @@   .
  @@   .  <>   .  []  []   .   . /d4  f4\  .   .  @@  @@   .  @@   .  <>
   .   .   .  <>  []  @@  @@   ./ d3  f3 \ .   .  @@  @@  @@   .   .   .
 .   .   .   .   .  @@  @@  @@ /c3  e3  g3\ <>  []  @@  @@   .   .   .   .
 .   .   .   .   .  @@  @@   ./ @@  e2  <> \ .  []  []   .   .   .   .   .
   .  @@   .   .  @@  @@  @@ /b2  @@  f2  h2\  .  []   .   .   .  @@   .
  @@  @@  @@   .  @@  @@   ./ @@  @@  []  h1 \ .   .  <>   .  @@  @@  @@
    @@  @@   .   .   .   . /a1__@@__@@__[]__i1\  .   .   .   .  @@  @@
    @@  @@   .   .   .   .   .  @@  @@  []   .   .   .   .   .  @@  @@
      @@  @@   .  @@  @@   .  @@  @@  []   .   .   .  <>   .  @@  @@
      @@   .   .  @@  @@  @@   .  @@   .   .   .  []   .   .   .  @@
         .   .   .  @@  @@   .  @@   .  <>   .  []  []   .   .   .
         .   .   .  @@  @@  @@   .   .   .  <>  []  @@  @@   .   .
           .  <>  []  @@  @@   .   .   .   .   .  @@  @@  @@   .
Preview of a tumble to the bottom: 8 points
  row b1 c1 d1 d2 +4, row d1 e1 c2 d2 +4
Player 2, turn 6 of 12: where does your ruby () go?

          <>   .  []  []   .   .   .   .   .   .  @@  @@   .  @@
         .   .   .  []   .   .   .  @@   .   .  @@  @@  @@   .  @@
        []   .   .   .  <>   .  @@  @@  @@   .  @@  @@   .  @@  @@
      @@  []   .   .   .   .   .  @@  @@   .   .   .   .   .  @@  @@
      @@  []   .   .   .   .   .  @@/\@@   .   .   .   .   .  @@  @@
    @@  []   .   .   .  <>   .  @@ /@@\ @@   .  @@  @@   .  @@  @@  []
    @@   .   .   .  []   .   .   ./ @@ \ .   .  @@  @@  @@   .  @@   .
  @@   .  <>   .  []  []   .   . /d4  f4\  .   .  @@  @@   .  @@   .  <>
   .   .   .  <>  []  @@  @@   ./ d3  f3 \ .   .  @@  @@  @@   .   .   .
 .   .   .   .   .  @@  @@  @@ /c3  e3  g3\ <>  []  @@  @@   .   .   .   .
 .   .   .   .   .  @@  @@   ./ @@  e2  <> \ .  []  []   .   .   .   .   .
   .  @@   .   .  @@  @@  @@ /b2  @@  f2  h2\  .  []   .   .   .  @@   .
  @@  @@  @@   .  @@  @@   ./ @@  @@  []  h1 \ .   .  <>   .  @@  @@  @@
    @@  @@   .   .   .   . /a1__@@__@@__[]__i1\  .   .   .   .  @@  @@
    @@  @@   .   .   .   .   .  @@  @@  []   .   .   .   .   .  @@  @@
      @@  @@   .  @@  @@   .  @@  @@  []   .   .   .  <>   .  @@  @@
      @@   .   .  @@  @@  @@   .  @@   .   .   .  []   .   .   .  @@
         .   .   .  @@  @@   .  @@   .  <>   .  []  []   .   .   .
         .   .   .  @@  @@  @@   .   .   .  <>  []  @@  @@   .   .
           .  <>  []  @@  @@   .   .   .   .   .  @@  @@  @@   .
Player 2 plays a tumble to the bottom: 8 points
  row b1 c1 d1 d2 +4, row d1 e1 c2 d2 +4
Player 1     4   tube ready    [] [] [] <> () []
Player 2    14   tube turned   () () [] () <> <> []
Player 1, turn 7 of 12: where does your aqua [] go?
The game is left unfinished.
