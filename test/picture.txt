           .   .   .   .   .   .   .   .   .   .  @@  @@   .   .
         .   .   .   .   .  []   .   .   .  []   .  @@   .   .   .
         .   .   .   .   .   .   .  $$   .   .   .   .   .   .  @@
      @@   .   .   .   .   .   .  $$  $$   .   .   .   .   .  @@  @@
      @@   .   .   .   .   .   .  $$/\$$   .   .   .   .   .  @@  @@
    @@   .   .   .   .   .   .   . /$$\  .   .   .   .   .   .  @@   .
     .   .   .   .   .   .  []   ./ e4 \ .  []   .  @@   .   .   .   .
   .   .   .   .   .   .   .   . /d4  f4\  .   .  @@  @@   .   .   .   .
   .  []   .   .   .  @@   .   ./ d3  f3 \ .   .  @@  @@   .   .  []   .
 .   .   .   .   .  @@  @@   . /c3  []  g3\  .   .  @@   .   .   .   .   .
 .   .   .   .   .  @@  @@   ./ c2  e2  g2 \ .   .   .   .   .   .   .   .
   .   .   .  []   .  @@   . /b2  d2  f2  h2\  .   .   .  []   .   .   .
   .  $$   .   .   .   .   ./ b1  @@  f1  h1 \ .   .   .   .   .  $$   .
    $$  $$   .   .   .   . /a1__@@__@@__g1__i1\  .   .   .   .  $$  $$
    $$  $$   .   .   .   .   .  @@  @@   .   .   .   .   .   .  $$  $$
      $$   .   .   .   .   .   .  @@   .   .   .   .   .   .   .  $$
       .   .  []   .  @@   .   .   .   .   .   .   .   .  []   .   .
         .   .   .  @@  @@   .   .   .   .   .   .   .   .   .   .
         .   .   .  @@  @@   .   .  []   .   .   .  @@   .   .   .
           .   .   .  @@   .   .   .   .   .   .  @@  @@   .   .
