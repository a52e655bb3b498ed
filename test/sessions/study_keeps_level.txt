Beads Among Three Mirrors, deal 5
Make rings of six and rows of five in one color. Reflections count.
Type a cell's name, such as e3, or help for the rules and commands.
Resumed after 24 moves.

          []  []  ()  []  @@   .  <>  []   .  @@  []  @@  @@  @@
        []  []  $$  ()  []  <>  <>  []  []  <>  @@  @@  @@  @@  @@
        []  $$  $$  $$  []   .  []  @@  []   .  @@  @@  @@  @@  []
      ()  ()  $$  $$  []  ()  []  @@  @@  <>  []  @@  @@  @@  @@  ()
      ()  ()  $$  $$  []  ()  []  @@/\@@  <>  []  @@  @@  @@  @@  ()
    []  []  $$  $$  $$  []   .  [] /@@\ []   .  @@  @@  @@  @@  []  []
    @@  []  []  $$  ()  []  <>  <>/ [] \[]  <>  @@  @@  @@  @@  @@  []
  @@  @@  []  []  ()  []  @@   . /<>  []\  .  @@  []  @@  @@  @@  @@  []
  []  <>  ()  []  []  ()  @@  []/ d3  f3 \()  []  ()  []  @@  []  <>  ()
[]   .   .  ()  []  ()  []  @@ /[]  <>  ()\ []  []  ()  @@  []   .   .  ()
 .  <>  []   .  @@  []  @@  @@/ @@  @@  [] \[]  ()  []  @@   .  <>  []   .
  <>  []  []  <>  @@  @@  @@ /@@  @@  []  []\ $$  ()  []  <>  <>  []  []
  []  @@  []   .  @@  @@  @@/ @@  []  []  $$ \$$  $$  []   .  []  @@  []
    @@  @@  <>  []  @@  @@ /@@__@@__()__()__$$\ $$  []  ()  []  @@  @@
    @@  @@  <>  []  @@  @@  @@  @@  ()  ()  $$  $$  []  ()  []  @@  @@
      @@  []   .  @@  @@  @@  @@  []  []  $$  $$  $$  []   .  []  @@
      []  []  <>  @@  @@  @@  @@  @@  []  []  $$  ()  []  <>  <>  []
        []   .  @@  []  @@  @@  @@  @@  []  []  ()  []  @@   .  <>
         .  ()  []  ()  []  @@  []  <>  ()  []  []  ()  @@  []   .
          ()  []  []  ()  @@  []   .   .  ()  []  ()  []  @@  []
Player      22
Computer    25
Computer wins, 25 to 22.
Type undo, history or quit.
The game is over.
Type undo, history or quit.
The game is over.
Type undo, history or quit.
Choose easy, normal or hard.
Type undo, history or quit.
The level is easy.
Type undo, history or quit.
