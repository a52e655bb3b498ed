Beads Among Three Mirrors, deal 5
Make rings of six and rows of five in one color. Reflections count.
Type a cell's name, such as e3, or help for the rules and commands.
Resumed after 24 moves.

          []  []  ()  []  @@   .  <>  []   .  @@  []  @@  @@  @@
        []  []  $$  ()  []  <>  <>  []  []  <>  @@  @@  @@  @@  @@
        []  $$  $$  $$  []   .  []  @@  []   .  @@  @@  @@  @@  []
      ()  ()  $$  $$  []  ()  []  @@  @@  <>  []  @@  @@  @@  @@  ()
      ()  ()  $$  $$  []  ()  []  @@/\@@  <>  []  @@  @@  @@  @@  ()
    []  []  $$  $$  $$  []   .  [] /@@\ []   .  @@  @@  @@  @@  []  []
    @@  []  []  $$  ()  []  <>  <>/ [] \[]  <>  @@  @@  @@  @@  @@  []
  @@  @@  []  []  ()  []  @@   . /<>  []\  .  @@  []  @@  @@  @@  @@  []
  []  <>  ()  []  []  ()  @@  []/ d3  f3 \()  []  ()  []  @@  []  <>  ()
[]   .   .  ()  []  ()  []  @@ /[]  <>  ()\ []  []  ()  @@  []   .   .  ()
 .  <>  []   .  @@  []  @@  @@/ @@  @@  [] \[]  ()  []  @@   .  <>  []   .
  <>  []  []  <>  @@  @@  @@ /@@  @@  []  []\ $$  ()  []  <>  <>  []  []
  []  @@  []   .  @@  @@  @@/ @@  []  []  $$ \$$  $$  []   .  []  @@  []
    @@  @@  <>  []  @@  @@ /@@__@@__()__()__$$\ $$  []  ()  []  @@  @@
    @@  @@  <>  []  @@  @@  @@  @@  ()  ()  $$  $$  []  ()  []  @@  @@
      @@  []   .  @@  @@  @@  @@  []  []  $$  $$  $$  []   .  []  @@
      []  []  <>  @@  @@  @@  @@  @@  []  []  $$  ()  []  <>  <>  []
        []   .  @@  []  @@  @@  @@  @@  []  []  ()  []  @@   .  <>
         .  ()  []  ()  []  @@  []  <>  ()  []  []  ()  @@  []   .
          ()  []  []  ()  @@  []   .   .  ()  []  ()  []  @@  []
Player      22
Computer    25
Computer wins, 25 to 22.
Type undo, history or quit.
The game is over.
Type undo, history or quit.

           .  []  ()  []  @@   .  <>  []   .  @@  []  @@  @@  @@
        []  []  $$  ()  []  <>  <>  []  []  <>  @@  @@  @@  @@  @@
        []  $$  $$  $$   .   .  []  @@  []   .  @@  @@  @@  @@  []
      ()  ()  $$  $$  []   .  []  @@  @@  <>  []  @@  @@  @@  @@  ()
      ()  ()  $$  $$  []   .  []  @@/\@@  <>  []  @@  @@  @@  @@  ()
    []  []  $$  $$  $$   .   .  [] /@@\ []   .  @@  @@  @@  @@  []  []
    @@  []  []  $$  ()  []  <>  <>/ [] \[]  <>  @@  @@  @@  @@  @@  []
  @@  @@   .  []  ()  []  @@   . /<>  []\  .  @@  []  @@  @@  @@  @@   .
  []  <>   .   .  []  ()  @@  []/ d3  f3 \ .  []  ()  []  @@  []  <>   .
[]   .   .   .  []  ()  []  @@ /[]  <>  g3\  .  []  ()  @@  []   .   .   .
 .  <>  []   .  @@  []  @@  @@/ @@  @@  g2 \[]  ()  []  @@   .  <>  []   .
  <>  []  []  <>  @@  @@  @@ /@@  @@  []  []\ $$  ()  []  <>  <>  []  []
  []  @@  []   .  @@  @@  @@/ @@  []  []  $$ \$$  $$   .   .  []  @@  []
    @@  @@  <>  []  @@  @@ /@@__@@__()__()__$$\ $$  []   .  []  @@  @@
    @@  @@  <>  []  @@  @@  @@  @@  ()  ()  $$  $$  []   .  []  @@  @@
      @@  []   .  @@  @@  @@  @@  []  []  $$  $$  $$   .   .  []  @@
      []  []  <>  @@  @@  @@  @@  @@  []  []  $$  ()  []  <>  <>  []
        []   .  @@  []  @@  @@  @@  @@   .  []  ()  []  @@   .  <>
         .   .  []  ()  []  @@  []  <>   .   .  []  ()  @@  []   .
           .   .  []  ()  @@  []   .   .   .  []  ()  []  @@  []
Computer takes back ruby on g3
Player takes back aqua on g2
Player      22   tube turned   [] ()
Computer    25   tube ready    ()
Player, turn 12 of 12: where does your aqua [] go?
The level is easy.
Player, turn 12 of 12: where does your aqua [] go?
The level is now hard.
Player, turn 12 of 12: where does your aqua [] go?
The level is hard.
Player, turn 12 of 12: where does your aqua [] go?
The game is left unfinished.
