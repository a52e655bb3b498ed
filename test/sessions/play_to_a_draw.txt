Beads Among Three Mirrors, deal 45
Make rings of six and rows of five in one color. Reflections count.
Type a cell's name, such as e3, or help for the rules and commands.
Resumed after 22 moves.

          @@  @@  []  <>  []  []  []   .  <>  []  []  <>  ()  []
        @@  @@  @@  []  @@  <>  []   .   .  <>  []  <>  ()  ()  []
        <>  @@  @@  @@  @@  <>   .   .   .  []  []  ()  ##  ()  []
      ()  []  @@  @@  @@  @@   .   .   .  []  ()  ()  ##  ##  <>  ()
      ()  []  @@  @@  @@  @@   .   ./\ .  []  ()  ()  ##  ##  <>  ()
    []  <>  @@  @@  @@  @@  <>   . /e5\  .  []  []  ()  ##  ()  []  <>
    []  @@  @@  @@  []  @@  <>  []/ e4 \ .  <>  []  <>  ()  ()  []  @@
  []  []  @@  @@  []  <>  []  [] /[]  f4\ <>  []  []  <>  ()  []  []  @@
  ()  <>  @@  @@  <>  ()  []  ()/ []  <> \@@  @@  ()  []  []  ()  <>  @@
()  []  <>  @@  @@  ()  []  [] /()  <>  @@\ @@  <>  ()  []  ()  []  <>  @@
[]  []   .  <>  []  []  <>  ()/ []  []  @@ \@@  []  <>  []  []  []   .  <>
  []   .   .  <>  []  <>  () /()  []  @@  @@\ @@  []  @@  <>  []   .   .
   .   .   .  []  []  ()  ##/ ()  []  <>  @@ \@@  @@  @@  <>   .   .   .
     .   .  []  ()  ()  ## /##__<>__()__[]__@@\ @@  @@  @@   .   .   .
     .   .  []  ()  ()  ##  ##  <>  ()  []  @@  @@  @@  @@   .   .   .
       .   .  []  []  ()  ##  ()  []  <>  @@  @@  @@  @@  <>   .   .
       .   .  <>  []  <>  ()  ()  []  @@  @@  @@  []  @@  <>  []   .
         .  <>  []  []  <>  ()  []  []  @@  @@  []  <>  []  []  []
        <>  @@  @@  ()  []  []  ()  <>  @@  @@  <>  ()  []  ()  []
          @@  @@  <>  ()  []  ()  []  <>  @@  @@  ()  []  []  ()
Player 1    17   tube ready    ()
Player 2    17   tube ready    ()
Player 1, turn 12 of 12: where does your ruby () go?

          @@  @@  []  <>  []  []  []   .  <>  []  []  <>  ()  []
        @@  @@  @@  []  @@  <>  []  ()   .  <>  []  <>  ()  ()  []
        <>  @@  @@  @@  @@  <>  ()   .  ()  []  []  ()  ##  ()  []
      ()  []  @@  @@  @@  @@   .   .   .  []  ()  ()  ##  ##  <>  ()
      ()  []  @@  @@  @@  @@   .   ./\ .  []  ()  ()  ##  ##  <>  ()
    []  <>  @@  @@  @@  @@  <>  () /e5\ ()  []  []  ()  ##  ()  []  <>
    []  @@  @@  @@  []  @@  <>  []/ () \ .  <>  []  <>  ()  ()  []  @@
  []  []  @@  @@  []  <>  []  [] /[]  f4\ <>  []  []  <>  ()  []  []  @@
  ()  <>  @@  @@  <>  ()  []  ()/ []  <> \@@  @@  ()  []  []  ()  <>  @@
()  []  <>  @@  @@  ()  []  [] /()  <>  @@\ @@  <>  ()  []  ()  []  <>  @@
[]  []   .  <>  []  []  <>  ()/ []  []  @@ \@@  []  <>  []  []  []   .  <>
  []  ()   .  <>  []  <>  () /()  []  @@  @@\ @@  []  @@  <>  []  ()   .
  ()   .  ()  []  []  ()  ##/ ()  []  <>  @@ \@@  @@  @@  <>  ()   .  ()
     .   .  []  ()  ()  ## /##__<>__()__[]__@@\ @@  @@  @@   .   .   .
     .   .  []  ()  ()  ##  ##  <>  ()  []  @@  @@  @@  @@   .   .   .
       .  ()  []  []  ()  ##  ()  []  <>  @@  @@  @@  @@  <>  ()   .
      ()   .  <>  []  <>  ()  ()  []  @@  @@  @@  []  @@  <>  []  ()
         .  <>  []  []  <>  ()  []  []  @@  @@  []  <>  []  []  []
        <>  @@  @@  ()  []  []  ()  <>  @@  @@  <>  ()  []  ()  []
          @@  @@  <>  ()  []  ()  []  <>  @@  @@  ()  []  []  ()
Player 1 plays ruby on e4: 0 points
Player 1    17   tube ready
Player 2    17   tube ready    ()
Player 2, turn 12 of 12: where does your ruby () go?

          @@  @@  []  <>  []  []  []  ()  <>  []  []  <>  ()  []
        @@  @@  @@  []  @@  <>  []  ()  ()  <>  []  <>  ()  ()  []
        <>  @@  @@  @@  @@  <>  ()   .  ()  []  []  ()  ##  ()  []
      ()  []  @@  @@  @@  @@  ()   .   .  []  ()  ()  ##  ##  <>  ()
      ()  []  @@  @@  @@  @@  ()   ./\ .  []  ()  ()  ##  ##  <>  ()
    []  <>  @@  @@  @@  @@  <>  () /e5\ ()  []  []  ()  ##  ()  []  <>
    []  @@  @@  @@  []  @@  <>  []/ () \()  <>  []  <>  ()  ()  []  @@
  []  []  @@  @@  []  <>  []  [] /[]  ()\ <>  []  []  <>  ()  []  []  @@
  ()  <>  @@  @@  <>  ()  []  ()/ []  <> \@@  @@  ()  []  []  ()  <>  @@
()  []  <>  @@  @@  ()  []  [] /()  <>  @@\ @@  <>  ()  []  ()  []  <>  @@
[]  []  ()  <>  []  []  <>  ()/ []  []  @@ \@@  []  <>  []  []  []  ()  <>
  []  ()  ()  <>  []  <>  () /()  []  @@  @@\ @@  []  @@  <>  []  ()  ()
  ()   .  ()  []  []  ()  ##/ ()  []  <>  @@ \@@  @@  @@  <>  ()   .  ()
     .   .  []  ()  ()  ## /##__<>__()__[]__@@\ @@  @@  @@  ()   .   .
     .   .  []  ()  ()  ##  ##  <>  ()  []  @@  @@  @@  @@  ()   .   .
       .  ()  []  []  ()  ##  ()  []  <>  @@  @@  @@  @@  <>  ()   .
      ()  ()  <>  []  <>  ()  ()  []  @@  @@  @@  []  @@  <>  []  ()
        ()  <>  []  []  <>  ()  []  []  @@  @@  []  <>  []  []  []
        <>  @@  @@  ()  []  []  ()  <>  @@  @@  <>  ()  []  ()  []
          @@  @@  <>  ()  []  ()  []  <>  @@  @@  ()  []  []  ()
Player 2 plays ruby on f4: 0 points
Player 1    17
Player 2    17
It's a draw, at 17 each.
