Beads Among Three Mirrors, deal 5
Make rings of six and rows of five in one color. Reflections count.
Type a cell's name, such as e3, or help for the rules and commands.
Resumed after 24 moves.

          []  []  ()  []  @@   .  <>  []   .  @@  []  @@  @@  @@
        []  []  $$  ()  []  <>  <>  []  []  <>  @@  @@  @@  @@  @@
        []  $$  $$  $$  []   .  []  @@  []   .  @@  @@  @@  @@  []
      ()  ()  $$  $$  []  ()  []  @@  @@  <>  []  @@  @@  @@  @@  ()
      ()  ()  $$  $$  []  ()  []  @@/\@@  <>  []  @@  @@  @@  @@  ()
    []  []  $$  $$  $$  []   .  [] /@@\ []   .  @@  @@  @@  @@  []  []
    @@  []  []  $$  ()  []  <>  <>/ [] \[]  <>  @@  @@  @@  @@  @@  []
  @@  @@  []  []  ()  []  @@   . /<>  []\  .  @@  []  @@  @@  @@  @@  []
  []  <>  ()  []  []  ()  @@  []/ d3  f3 \()  []  ()  []  @@  []  <>  ()
[]   .   .  ()  []  ()  []  @@ /[]  <>  ()\ []  []  ()  @@  []   .   .  ()
 .  <>  []   .  @@  []  @@  @@/ @@  @@  [] \[]  ()  []  @@   .  <>  []   .
  <>  []  []  <>  @@  @@  @@ /@@  @@  []  []\ $$  ()  []  <>  <>  []  []
  []  @@  []   .  @@  @@  @@/ @@  []  []  $$ \$$  $$  []   .  []  @@  []
    @@  @@  <>  []  @@  @@ /@@__@@__()__()__$$\ $$  []  ()  []  @@  @@
    @@  @@  <>  []  @@  @@  @@  @@  ()  ()  $$  $$  []  ()  []  @@  @@
      @@  []   .  @@  @@  @@  @@  []  []  $$  $$  $$  []   .  []  @@
      []  []  <>  @@  @@  @@  @@  @@  []  []  $$  ()  []  <>  <>  []
        []   .  @@  []  @@  @@  @@  @@  []  []  ()  []  @@   .  <>
         .  ()  []  ()  []  @@  []  <>  ()  []  []  ()  @@  []   .
          ()  []  []  ()  @@  []   .   .  ()  []  ()  []  @@  []
Player 1    22
Player 2    25
Player 2 wins, 25 to 22.
Type undo, history or quit.
The game is over.
Type undo, history or quit.
The game is over.
Type undo, history or quit.
1. Player 1 plays ruby on e5: 2 points (2 to 0)
2. Player 2 plays gold on i1: 2 points (2 to 2)
3. Player 1 plays ruby on a1: 2 points (4 to 2)
4. Player 2 plays ruby on b1: 2 points (4 to 4)
5. Player 1 plays aqua on h2: 0 points (4 to 4)
6. Player 2 plays ruby on c1: 9 points (4 to 13)
7. Player 1 plays ruby on b2: 12 points (16 to 13)
8. Player 2 plays aqua on d3: 0 points (16 to 13)
9. Player 1 plays aqua on f1: 0 points (16 to 13)
10. Player 2 plays ruby on c2: 8 points (16 to 21)
11. Player 1 plays gold on h1: 2 points (18 to 21)
12. Player 2 plays aqua on c3: 0 points (18 to 21)
13. Player 1 plays a tumble to the bottom: 0 points (18 to 21)
14. Player 2 plays ruby on d2: 4 points (18 to 25)
15. Player 1 plays ruby on e2: 4 points (22 to 25)
16. Player 2 plays aqua on f2: 0 points (22 to 25)
17. Player 1 plays ruby on g1: 0 points (22 to 25)
18. Player 2 plays ruby on e1: 0 points (22 to 25)
19. Player 1 plays aqua on e4: 0 points (22 to 25)
20. Player 2 plays aqua on f4: 0 points (22 to 25)
21. Player 1 plays gold on e3: 0 points (22 to 25)
22. Player 2 plays gold on d4: 0 points (22 to 25)
23. Player 1 plays aqua on g2: 0 points (22 to 25)
24. Player 2 plays ruby on g3: 0 points (22 to 25)
Type undo, history or quit.

          []  []  ()  []  @@   .  <>  []   .  @@  []  @@  @@  @@
        []  []  $$  ()  []  <>  <>  []  []  <>  @@  @@  @@  @@  @@
        []  $$  $$  $$  []   .  []  @@  []   .  @@  @@  @@  @@  []
      ()  ()  $$  $$  []   .  []  @@  @@  <>  []  @@  @@  @@  @@  ()
      ()  ()  $$  $$  []   .  []  @@/\@@  <>  []  @@  @@  @@  @@  ()
    []  []  $$  $$  $$  []   .  [] /@@\ []   .  @@  @@  @@  @@  []  []
    @@  []  []  $$  ()  []  <>  <>/ [] \[]  <>  @@  @@  @@  @@  @@  []
  @@  @@  []  []  ()  []  @@   . /<>  []\  .  @@  []  @@  @@  @@  @@  []
  []  <>   .  []  []  ()  @@  []/ d3  f3 \ .  []  ()  []  @@  []  <>   .
[]   .   .   .  []  ()  []  @@ /[]  <>  g3\ []  []  ()  @@  []   .   .   .
 .  <>  []   .  @@  []  @@  @@/ @@  @@  [] \[]  ()  []  @@   .  <>  []   .
  <>  []  []  <>  @@  @@  @@ /@@  @@  []  []\ $$  ()  []  <>  <>  []  []
  []  @@  []   .  @@  @@  @@/ @@  []  []  $$ \$$  $$  []   .  []  @@  []
    @@  @@  <>  []  @@  @@ /@@__@@__()__()__$$\ $$  []   .  []  @@  @@
    @@  @@  <>  []  @@  @@  @@  @@  ()  ()  $$  $$  []   .  []  @@  @@
      @@  []   .  @@  @@  @@  @@  []  []  $$  $$  $$  []   .  []  @@
      []  []  <>  @@  @@  @@  @@  @@  []  []  $$  ()  []  <>  <>  []
        []   .  @@  []  @@  @@  @@  @@  []  []  ()  []  @@   .  <>
         .   .  []  ()  []  @@  []  <>   .  []  []  ()  @@  []   .
           .  []  []  ()  @@  []   .   .   .  []  ()  []  @@  []
Player 2 takes back ruby on g3
Player 1    22   tube turned   ()
Player 2    25   tube ready    ()
Player 2, turn 12 of 12: where does your ruby () go?

          []  []  ()  []  @@   .  <>  []   .  @@  []  @@  @@  @@
        []  []  $$  ()  []  <>  <>  []  []  <>  @@  @@  @@  @@  @@
        []  $$  $$  $$  []   .  []  @@  []   .  @@  @@  @@  @@  []
      ()  ()  $$  $$  []  ()  []  @@  @@  <>  []  @@  @@  @@  @@  ()
      ()  ()  $$  $$  []  ()  []  @@/\@@  <>  []  @@  @@  @@  @@  ()
    []  []  $$  $$  $$  []   .  [] /@@\ []   .  @@  @@  @@  @@  []  []
    @@  []  []  $$  ()  []  <>  <>/ [] \[]  <>  @@  @@  @@  @@  @@  []
  @@  @@  []  []  ()  []  @@   . /<>  []\  .  @@  []  @@  @@  @@  @@  []
  []  <>  ()  []  []  ()  @@  []/ d3  f3 \()  []  ()  []  @@  []  <>  ()
[]   .   .  ()  []  ()  []  @@ /[]  <>  ()\ []  []  ()  @@  []   .   .  ()
 .  <>  []   .  @@  []  @@  @@/ @@  @@  [] \[]  ()  []  @@   .  <>  []   .
  <>  []  []  <>  @@  @@  @@ /@@  @@  []  []\ $$  ()  []  <>  <>  []  []
  []  @@  []   .  @@  @@  @@/ @@  []  []  $$ \$$  $$  []   .  []  @@  []
    @@  @@  <>  []  @@  @@ /@@__@@__()__()__$$\ $$  []  ()  []  @@  @@
    @@  @@  <>  []  @@  @@  @@  @@  ()  ()  $$  $$  []  ()  []  @@  @@
      @@  []   .  @@  @@  @@  @@  []  []  $$  $$  $$  []   .  []  @@
      []  []  <>  @@  @@  @@  @@  @@  []  []  $$  ()  []  <>  <>  []
        []   .  @@  []  @@  @@  @@  @@  []  []  ()  []  @@   .  <>
         .  ()  []  ()  []  @@  []  <>  ()  []  []  ()  @@  []   .
          ()  []  []  ()  @@  []   .   .  ()  []  ()  []  @@  []
Player 2 plays ruby on g3: 0 points
Player 1    22
Player 2    25
Player 2 wins, 25 to 22.
