Beads Among Three Mirrors, deal 7
Make rings of six and rows of five in one color. Reflections count.
Type a cell's name, such as e3, or help for the rules and commands.
Resumed after 21 moves.

           .   .   .  []  @@  []  <>  []   .  @@  []  @@  @@  @@
        @@   .  []   .  @@  ()  <>  @@  []  ()  @@  @@  @@  @@  @@
        []  []  $$  []   .   .  @@  @@  @@  []  @@  @@  @@  @@  []
       .   .  $$  $$   .  <>  []  @@  @@  <>  []  @@  @@  @@  @@   .
       .   .  $$  $$   .  <>  []  @@/\@@  <>  []  @@  @@  @@  @@   .
    []  []  []  $$  []   .   .  @@ /@@\ @@  []  @@  @@  @@  @@  []  []
    @@  @@   .  []   .  @@  ()  <>/ @@ \[]  ()  @@  @@  @@  @@  @@  @@
  @@  @@   .   .   .  []  @@  [] /<>  []\  .  @@  []  @@  @@  @@  @@   .
  []  ()  <>   .  []   .  @@  []/ []  f3 \<>  @@   .  []  @@  []  ()  <>
[]  []   .  <>  @@   .  []  @@ /[]  ()  <>\  .  []   .  @@  []  []   .  <>
[]  <>  []   .  @@  []  @@  @@/ @@  @@  g2 \ .   .  []  @@  []  <>  []   .
  <>  @@  []  ()  @@  @@  @@ /@@  @@  @@  h2\ []   .  @@  ()  <>  @@  []
  @@  @@  @@  []  @@  @@  @@/ @@  []  []  [] \$$  []   .   .  @@  @@  @@
    @@  @@  <>  []  @@  @@ /@@__@@__e1__g1__$$\ $$   .  <>  []  @@  @@
    @@  @@  <>  []  @@  @@  @@  @@   .   .  $$  $$   .  <>  []  @@  @@
      @@  @@  []  @@  @@  @@  @@  []  []  []  $$  []   .   .  @@  @@
      @@  []  ()  @@  @@  @@  @@  @@  @@   .  []   .  @@  ()  <>  @@
        []   .  @@  []  @@  @@  @@  @@   .   .   .  []  @@  []  <>
         .  <>  @@   .  []  @@  []  ()  <>   .  []   .  @@  []  []
          <>   .  []   .  @@  []  []   .  <>  @@   .  []  @@  []
Computer 2 plays gold on d4: 0 points
Computer 1  23   tube turned   () []
Computer 2  29   tube turned   <> []

          @@   .   .  []  @@  []  <>  []   .  @@  []  @@  @@  @@
        @@   .  []   .  @@  ()  <>  @@  []  ()  @@  @@  @@  @@  @@
        []  []  $$  []  @@   .  @@  @@  @@  []  @@  @@  @@  @@  []
       .   .  $$  $$   .  <>  []  @@  @@  <>  []  @@  @@  @@  @@   .
       .   .  $$  $$   .  <>  []  @@/\@@  <>  []  @@  @@  @@  @@   .
    []  []  []  $$  []  @@   .  @@ /@@\ @@  []  @@  @@  @@  @@  []  []
    @@  @@   .  []   .  @@  ()  <>/ @@ \[]  ()  @@  @@  @@  @@  @@  @@
  @@  @@  @@   .   .  []  @@  [] /<>  []\  .  @@  []  @@  @@  @@  @@  @@
  []  ()  <>  @@  []   .  @@  []/ []  f3 \<>  @@   .  []  @@  []  ()  <>
[]  []   .  <>  @@   .  []  @@ /[]  ()  <>\ @@  []   .  @@  []  []   .  <>
[]  <>  []   .  @@  []  @@  @@/ @@  @@  @@ \ .   .  []  @@  []  <>  []   .
  <>  @@  []  ()  @@  @@  @@ /@@  @@  @@  h2\ []   .  @@  ()  <>  @@  []
  @@  @@  @@  []  @@  @@  @@/ @@  []  []  [] \$$  []  @@   .  @@  @@  @@
    @@  @@  <>  []  @@  @@ /@@__@@__e1__g1__$$\ $$   .  <>  []  @@  @@
    @@  @@  <>  []  @@  @@  @@  @@   .   .  $$  $$   .  <>  []  @@  @@
      @@  @@  []  @@  @@  @@  @@  []  []  []  $$  []  @@   .  @@  @@
      @@  []  ()  @@  @@  @@  @@  @@  @@   .  []   .  @@  ()  <>  @@
        []   .  @@  []  @@  @@  @@  @@  @@   .   .  []  @@  []  <>
         .  <>  @@   .  []  @@  []  ()  <>  @@  []   .  @@  []  []
          <>  @@  []   .  @@  []  []   .  <>  @@   .  []  @@  []
Computer 1 plays ruby on g2: 5 points
  row c2 d2 e2 f2 g2 +5
Computer 1  28   tube turned   []
Computer 2  29   tube turned   <> []

          @@   .   .  []  @@  []  <>  []  <>  @@  []  @@  @@  @@
        @@   .  []   .  @@  ()  <>  @@  []  ()  @@  @@  @@  @@  @@
        []  []  $$  []  @@  <>  @@  @@  @@  []  @@  @@  @@  @@  []
       .   .  $$  $$   .  <>  []  @@  @@  <>  []  @@  @@  @@  @@   .
       .   .  $$  $$   .  <>  []  @@/\@@  <>  []  @@  @@  @@  @@   .
    []  []  []  $$  []  @@  <>  @@ /@@\ @@  []  @@  @@  @@  @@  []  []
    @@  @@   .  []   .  @@  ()  <>/ @@ \[]  ()  @@  @@  @@  @@  @@  @@
  @@  @@  @@   .   .  []  @@  [] /<>  []\ <>  @@  []  @@  @@  @@  @@  @@
  []  ()  <>  @@  []   .  @@  []/ []  <> \<>  @@   .  []  @@  []  ()  <>
[]  []  <>  <>  @@   .  []  @@ /[]  ()  <>\ @@  []   .  @@  []  []  <>  <>
[]  <>  []  <>  @@  []  @@  @@/ @@  @@  @@ \ .   .  []  @@  []  <>  []  <>
  <>  @@  []  ()  @@  @@  @@ /@@  @@  @@  h2\ []   .  @@  ()  <>  @@  []
  @@  @@  @@  []  @@  @@  @@/ @@  []  []  [] \$$  []  @@  <>  @@  @@  @@
    @@  @@  <>  []  @@  @@ /@@__@@__e1__g1__$$\ $$   .  <>  []  @@  @@
    @@  @@  <>  []  @@  @@  @@  @@   .   .  $$  $$   .  <>  []  @@  @@
      @@  @@  []  @@  @@  @@  @@  []  []  []  $$  []  @@  <>  @@  @@
      @@  []  ()  @@  @@  @@  @@  @@  @@   .  []   .  @@  ()  <>  @@
        []  <>  @@  []  @@  @@  @@  @@  @@   .   .  []  @@  []  <>
        <>  <>  @@   .  []  @@  []  ()  <>  @@  []   .  @@  []  []
          <>  @@  []   .  @@  []  []  <>  <>  @@   .  []  @@  []
Computer 2 plays gold on f3: 0 points
Computer 1  28
Computer 2  29
Computer 2 wins, 29 to 28.
