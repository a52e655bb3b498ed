Beads Among Three Mirrors, deal 3
Make rings of six and rows of five in one color. Reflections count.
Type a cell's name, such as e3, or help for the rules and commands.

          [2m .[0m  [2m .[0m  [2m .[0m  [2m .[0m  [2m .[0m  [2m .[0m  [2m .[0m  [2m .[0m  [2m .[0m  [2m .[0m  [2m .[0m  [2m .[0m  [2m .[0m  [2m .[0m
        [2m .[0m  [2m .[0m  [2m .[0m  [2m .[0m  [2m .[0m  [2m .[0m  [2m .[0m  [2m .[0m  [2m .[0m  [2m .[0m  [2m .[0m  [2m .[0m  [2m .[0m  [2m .[0m  [2m .[0m
        [2m .[0m  [2m .[0m  [2m .[0m  [2m .[0m  [2m .[0m  [2m .[0m  [2m .[0m  [2m .[0m  [2m .[0m  [2m .[0m  [2m .[0m  [2m .[0m  [2m .[0m  [2m .[0m  [2m .[0m
      [2m .[0m  [2m .[0m  [2m .[0m  [2m .[0m  [2m .[0m  [2m .[0m  [2m .[0m  [2m .[0m  [2m .[0m  [2m .[0m  [2m .[0m  [2m .[0m  [2m .[0m  [2m .[0m  [2m .[0m  [2m .[0m
      [2m .[0m  [2m .[0m  [2m .[0m  [2m .[0m  [2m .[0m  [2m .[0m  [2m .[0m  [2m .[0m/\[2m .[0m  [2m .[0m  [2m .[0m  [2m .[0m  [2m .[0m  [2m .[0m  [2m .[0m  [2m .[0m
    [2m .[0m  [2m .[0m  [2m .[0m  [2m .[0m  [2m .[0m  [2m .[0m  [2m .[0m  [2m .[0m /e5\ [2m .[0m  [2m .[0m  [2m .[0m  [2m .[0m  [2m .[0m  [2m .[0m  [2m .[0m  [2m .[0m
    [2m .[0m  [2m .[0m  [2m .[0m  [2m .[0m  [2m .[0m  [2m .[0m  [2m .[0m  [2m .[0m/ e4 \[2m .[0m  [2m .[0m  [2m .[0m  [2m .[0m  [2m .[0m  [2m .[0m  [2m .[0m  [2m .[0m
  [2m .[0m  [2m .[0m  [2m .[0m  [2m .[0m  [2m .[0m  [2m .[0m  [2m .[0m  [2m .[0m /d4  f4\ [2m .[0m  [2m .[0m  [2m .[0m  [2m .[0m  [2m .[0m  [2m .[0m  [2m .[0m  [2m .[0m
  [2m .[0m  [2m .[0m  [2m .[0m  [2m .[0m  [2m .[0m  [2m .[0m  [2m .[0m  [2m .[0m/ d3  f3 \[2m .[0m  [2m .[0m  [2m .[0m  [2m .[0m  [2m .[0m  [2m .[0m  [2m .[0m  [2m .[0m
[2m .[0m  [2m .[0m  [2m .[0m  [2m .[0m  [2m .[0m  [2m .[0m  [2m .[0m  [2m .[0m /c3  e3  g3\ [2m .[0m  [2m .[0m  [2m .[0m  [2m .[0m  [2m .[0m  [2m .[0m  [2m .[0m  [2m .[0m
[2m .[0m  [2m .[0m  [2m .[0m  [2m .[0m  [2m .[0m  [2m .[0m  [2m .[0m  [2m .[0m/ c2  e2  g2 \[2m .[0m  [2m .[0m  [2m .[0m  [2m .[0m  [2m .[0m  [2m .[0m  [2m .[0m  [2m .[0m
  [2m .[0m  [2m .[0m  [2m .[0m  [2m .[0m  [2m .[0m  [2m .[0m  [2m .[0m /b2  d2  f2  h2\ [2m .[0m  [2m .[0m  [2m .[0m  [2m .[0m  [2m .[0m  [2m .[0m  [2m .[0m
  [2m .[0m  [2m .[0m  [2m .[0m  [2m .[0m  [2m .[0m  [2m .[0m  [2m .[0m/ b1  d1  f1  h1 \[2m .[0m  [2m .[0m  [2m .[0m  [2m .[0m  [2m .[0m  [2m .[0m  [2m .[0m
    [2m .[0m  [2m .[0m  [2m .[0m  [2m .[0m  [2m .[0m  [2m .[0m /a1__c1__e1__g1__i1\ [2m .[0m  [2m .[0m  [2m .[0m  [2m .[0m  [2m .[0m  [2m .[0m
    [2m .[0m  [2m .[0m  [2m .[0m  [2m .[0m  [2m .[0m  [2m .[0m  [2m .[0m  [2m .[0m  [2m .[0m  [2m .[0m  [2m .[0m  [2m .[0m  [2m .[0m  [2m .[0m  [2m .[0m  [2m .[0m  [2m .[0m
      [2m .[0m  [2m .[0m  [2m .[0m  [2m .[0m  [2m .[0m  [2m .[0m  [2m .[0m  [2m .[0m  [2m .[0m  [2m .[0m  [2m .[0m  [2m .[0m  [2m .[0m  [2m .[0m  [2m .[0m  [2m .[0m
      [2m .[0m  [2m .[0m  [2m .[0m  [2m .[0m  [2m .[0m  [2m .[0m  [2m .[0m  [2m .[0m  [2m .[0m  [2m .[0m  [2m .[0m  [2m .[0m  [2m .[0m  [2m .[0m  [2m .[0m  [2m .[0m
        [2m .[0m  [2m .[0m  [2m .[0m  [2m .[0m  [2m .[0m  [2m .[0m  [2m .[0m  [2m .[0m  [2m .[0m  [2m .[0m  [2m .[0m  [2m .[0m  [2m .[0m  [2m .[0m  [2m .[0m
        [2m .[0m  [2m .[0m  [2m .[0m  [2m .[0m  [2m .[0m  [2m .[0m  [2m .[0m  [2m .[0m  [2m .[0m  [2m .[0m  [2m .[0m  [2m .[0m  [2m .[0m  [2m .[0m  [2m .[0m
          [2m .[0m  [2m .[0m  [2m .[0m  [2m .[0m  [2m .[0m  [2m .[0m  [2m .[0m  [2m .[0m  [2m .[0m  [2m .[0m  [2m .[0m  [2m .[0m  [2m .[0m  [2m .[0m
Player 1     0   tube ready    [1;36m[][0m [1;31m()[0m [1;31m()[0m [1;33m<>[0m [1;33m<>[0m [1;31m()[0m [1;36m[][0m [1;31m()[0m [1;31m()[0m [1;31m()[0m [1;36m[][0m [1;36m[][0m
Player 2     0   tube ready    [1;31m()[0m [1;31m()[0m [1;31m()[0m [1;31m()[0m [1;31m()[0m [1;33m<>[0m [1;36m[][0m [1;31m()[0m [1;36m[][0m [1;33m<>[0m [1;36m[][0m [1;36m[][0m
Player 1, turn 1 of 12: where does your aqua [1;36m[][0m go?

          [2m .[0m  [2m .[0m  [2m .[0m  [2m .[0m  [2m .[0m  [2m .[0m  [2m .[0m  [2m .[0m  [2m .[0m  [2m .[0m  [2m .[0m  [2m .[0m  [2m .[0m  [2m .[0m
        [2m .[0m  [2m .[0m  [2m .[0m  [2m .[0m  [2m .[0m  [2m .[0m  [2m .[0m  [2m .[0m  [2m .[0m  [2m .[0m  [2m .[0m  [2m .[0m  [2m .[0m  [2m .[0m  [2m .[0m
        [2m .[0m  [2m .[0m  [2m .[0m  [2m .[0m  [2m .[0m  [2m .[0m  [2m .[0m  [96;46m##[0m  [2m .[0m  [2m .[0m  [2m .[0m  [2m .[0m  [2m .[0m  [2m .[0m  [2m .[0m
      [2m .[0m  [2m .[0m  [2m .[0m  [2m .[0m  [2m .[0m  [2m .[0m  [2m .[0m  [96;46m##[0m  [96;46m##[0m  [2m .[0m  [2m .[0m  [2m .[0m  [2m .[0m  [2m .[0m  [2m .[0m  [2m .[0m
      [2m .[0m  [2m .[0m  [2m .[0m  [2m .[0m  [2m .[0m  [2m .[0m  [2m .[0m  [96;46m##[0m/\[96;46m##[0m  [2m .[0m  [2m .[0m  [2m .[0m  [2m .[0m  [2m .[0m  [2m .[0m  [2m .[0m
    [2m .[0m  [2m .[0m  [2m .[0m  [2m .[0m  [2m .[0m  [2m .[0m  [2m .[0m  [2m .[0m /[96;46m##[0m\ [2m .[0m  [2m .[0m  [2m .[0m  [2m .[0m  [2m .[0m  [2m .[0m  [2m .[0m  [2m .[0m
    [2m .[0m  [2m .[0m  [2m .[0m  [2m .[0m  [2m .[0m  [2m .[0m  [2m .[0m  [2m .[0m/ e4 \[2m .[0m  [2m .[0m  [2m .[0m  [2m .[0m  [2m .[0m  [2m .[0m  [2m .[0m  [2m .[0m
  [2m .[0m  [2m .[0m  [2m .[0m  [2m .[0m  [2m .[0m  [2m .[0m  [2m .[0m  [2m .[0m /d4  f4\ [2m .[0m  [2m .[0m  [2m .[0m  [2m .[0m  [2m .[0m  [2m .[0m  [2m .[0m  [2m .[0m
  [2m .[0m  [2m .[0m  [2m .[0m  [2m .[0m  [2m .[0m  [2m .[0m  [2m .[0m  [2m .[0m/ d3  f3 \[2m .[0m  [2m .[0m  [2m .[0m  [2m .[0m  [2m .[0m  [2m .[0m  [2m .[0m  [2m .[0m
[2m .[0m  [2m .[0m  [2m .[0m  [2m .[0m  [2m .[0m  [2m .[0m  [2m .[0m  [2m .[0m /c3  e3  g3\ [2m .[0m  [2m .[0m  [2m .[0m  [2m .[0m  [2m .[0m  [2m .[0m  [2m .[0m  [2m .[0m
[2m .[0m  [2m .[0m  [2m .[0m  [2m .[0m  [2m .[0m  [2m .[0m  [2m .[0m  [2m .[0m/ c2  e2  g2 \[2m .[0m  [2m .[0m  [2m .[0m  [2m .[0m  [2m .[0m  [2m .[0m  [2m .[0m  [2m .[0m
  [2m .[0m  [2m .[0m  [2m .[0m  [2m .[0m  [2m .[0m  [2m .[0m  [2m .[0m /b2  d2  f2  h2\ [2m .[0m  [2m .[0m  [2m .[0m  [2m .[0m  [2m .[0m  [2m .[0m  [2m .[0m
  [2m .[0m  [96;46m##[0m  [2m .[0m  [2m .[0m  [2m .[0m  [2m .[0m  [2m .[0m/ b1  d1  f1  h1 \[2m .[0m  [2m .[0m  [2m .[0m  [2m .[0m  [2m .[0m  [96;46m##[0m  [2m .[0m
    [96;46m##[0m  [96;46m##[0m  [2m .[0m  [2m .[0m  [2m .[0m  [2m .[0m /a1__c1__e1__g1__i1\ [2m .[0m  [2m .[0m  [2m .[0m  [2m .[0m  [96;46m##[0m  [96;46m##[0m
    [96;46m##[0m  [96;46m##[0m  [2m .[0m  [2m .[0m  [2m .[0m  [2m .[0m  [2m .[0m  [2m .[0m  [2m .[0m  [2m .[0m  [2m .[0m  [2m .[0m  [2m .[0m  [2m .[0m  [2m .[0m  [96;46m##[0m  [96;46m##[0m
      [96;46m##[0m  [2m .[0m  [2m .[0m  [2m .[0m  [2m .[0m  [2m .[0m  [2m .[0m  [2m .[0m  [2m .[0m  [2m .[0m  [2m .[0m  [2m .[0m  [2m .[0m  [2m .[0m  [2m .[0m  [96;46m##[0m
      [2m .[0m  [2m .[0m  [2m .[0m  [2m .[0m  [2m .[0m  [2m .[0m  [2m .[0m  [2m .[0m  [2m .[0m  [2m .[0m  [2m .[0m  [2m .[0m  [2m .[0m  [2m .[0m  [2m .[0m  [2m .[0m
        [2m .[0m  [2m .[0m  [2m .[0m  [2m .[0m  [2m .[0m  [2m .[0m  [2m .[0m  [2m .[0m  [2m .[0m  [2m .[0m  [2m .[0m  [2m .[0m  [2m .[0m  [2m .[0m  [2m .[0m
        [2m .[0m  [2m .[0m  [2m .[0m  [2m .[0m  [2m .[0m  [2m .[0m  [2m .[0m  [2m .[0m  [2m .[0m  [2m .[0m  [2m .[0m  [2m .[0m  [2m .[0m  [2m .[0m  [2m .[0m
          [2m .[0m  [2m .[0m  [2m .[0m  [2m .[0m  [2m .[0m  [2m .[0m  [2m .[0m  [2m .[0m  [2m .[0m  [2m .[0m  [2m .[0m  [2m .[0m  [2m .[0m  [2m .[0m
Player 1 plays aqua on e5: 2 points
  ring e5 +2
Player 1     2   tube ready    [1;31m()[0m [1;31m()[0m [1;33m<>[0m [1;33m<>[0m [1;31m()[0m [1;36m[][0m [1;31m()[0m [1;31m()[0m [1;31m()[0m [1;36m[][0m [1;36m[][0m
Player 2     0   tube ready    [1;31m()[0m [1;31m()[0m [1;31m()[0m [1;31m()[0m [1;31m()[0m [1;33m<>[0m [1;36m[][0m [1;31m()[0m [1;36m[][0m [1;33m<>[0m [1;36m[][0m [1;36m[][0m
Player 2, turn 1 of 12: where does your ruby [1;31m()[0m go?

          [2m .[0m  [2m .[0m  [2m .[0m  [2m .[0m  [2m .[0m  [2m .[0m  [2m .[0m  [2m .[0m  [2m .[0m  [2m .[0m  [2m .[0m  [1;31m()[0m  [2m .[0m  [2m .[0m
        [2m .[0m  [2m .[0m  [2m .[0m  [2m .[0m  [2m .[0m  [2m .[0m  [2m .[0m  [2m .[0m  [2m .[0m  [2m .[0m  [2m .[0m  [1;31m()[0m  [2m .[0m  [2m .[0m  [2m .[0m
        [2m .[0m  [2m .[0m  [2m .[0m  [2m .[0m  [2m .[0m  [2m .[0m  [2m .[0m  [96;46m##[0m  [2m .[0m  [2m .[0m  [2m .[0m  [2m .[0m  [2m .[0m  [2m .[0m  [2m .[0m
      [2m .[0m  [2m .[0m  [2m .[0m  [2m .[0m  [2m .[0m  [2m .[0m  [2m .[0m  [96;46m##[0m  [96;46m##[0m  [2m .[0m  [2m .[0m  [2m .[0m  [2m .[0m  [2m .[0m  [1;31m()[0m  [2m .[0m
      [2m .[0m  [2m .[0m  [2m .[0m  [2m .[0m  [2m .[0m  [2m .[0m  [2m .[0m  [96;46m##[0m/\[96;46m##[0m  [2m .[0m  [2m .[0m  [2m .[0m  [2m .[0m  [2m .[0m  [1;31m()[0m  [2m .[0m
    [2m .[0m  [2m .[0m  [2m .[0m  [2m .[0m  [2m .[0m  [2m .[0m  [2m .[0m  [2m .[0m /[96;46m##[0m\ [2m .[0m  [2m .[0m  [2m .[0m  [2m .[0m  [2m .[0m  [2m .[0m  [2m .[0m  [2m .[0m
    [2m .[0m  [2m .[0m  [2m .[0m  [2m .[0m  [2m .[0m  [2m .[0m  [2m .[0m  [2m .[0m/ e4 \[2m .[0m  [2m .[0m  [2m .[0m  [1;31m()[0m  [2m .[0m  [2m .[0m  [2m .[0m  [2m .[0m
  [2m .[0m  [2m .[0m  [2m .[0m  [2m .[0m  [2m .[0m  [2m .[0m  [2m .[0m  [2m .[0m /d4  f4\ [2m .[0m  [2m .[0m  [2m .[0m  [1;31m()[0m  [2m .[0m  [2m .[0m  [2m .[0m  [2m .[0m
  [2m .[0m  [2m .[0m  [2m .[0m  [2m .[0m  [2m .[0m  [2m .[0m  [2m .[0m  [2m .[0m/ d3  f3 \[2m .[0m  [2m .[0m  [2m .[0m  [2m .[0m  [2m .[0m  [2m .[0m  [2m .[0m  [2m .[0m
[2m .[0m  [2m .[0m  [2m .[0m  [2m .[0m  [2m .[0m  [2m .[0m  [2m .[0m  [2m .[0m /c3  e3  g3\ [2m .[0m  [2m .[0m  [2m .[0m  [2m .[0m  [2m .[0m  [2m .[0m  [2m .[0m  [2m .[0m
[2m .[0m  [2m .[0m  [2m .[0m  [2m .[0m  [2m .[0m  [2m .[0m  [1;31m()[0m  [2m .[0m/ c2  e2  g2 \[2m .[0m  [2m .[0m  [2m .[0m  [2m .[0m  [2m .[0m  [2m .[0m  [2m .[0m  [2m .[0m
  [2m .[0m  [2m .[0m  [2m .[0m  [2m .[0m  [2m .[0m  [1;31m()[0m  [2m .[0m /b2  d2  f2  h2\ [2m .[0m  [2m .[0m  [2m .[0m  [2m .[0m  [2m .[0m  [2m .[0m  [2m .[0m
  [2m .[0m  [96;46m##[0m  [2m .[0m  [2m .[0m  [2m .[0m  [2m .[0m  [2m .[0m/ b1  d1  f1  h1 \[2m .[0m  [2m .[0m  [2m .[0m  [2m .[0m  [2m .[0m  [96;46m##[0m  [2m .[0m
    [96;46m##[0m  [96;46m##[0m  [2m .[0m  [2m .[0m  [2m .[0m  [2m .[0m /a1__[1;31m()[0m__e1__g1__i1\ [2m .[0m  [2m .[0m  [2m .[0m  [2m .[0m  [96;46m##[0m  [96;46m##[0m
    [96;46m##[0m  [96;46m##[0m  [2m .[0m  [2m .[0m  [2m .[0m  [2m .[0m  [2m .[0m  [1;31m()[0m  [2m .[0m  [2m .[0m  [2m .[0m  [2m .[0m  [2m .[0m  [2m .[0m  [2m .[0m  [96;46m##[0m  [96;46m##[0m
      [96;46m##[0m  [2m .[0m  [2m .[0m  [2m .[0m  [2m .[0m  [2m .[0m  [2m .[0m  [2m .[0m  [2m .[0m  [2m .[0m  [2m .[0m  [2m .[0m  [2m .[0m  [2m .[0m  [2m .[0m  [96;46m##[0m
      [2m .[0m  [2m .[0m  [2m .[0m  [2m .[0m  [1;31m()[0m  [2m .[0m  [2m .[0m  [2m .[0m  [2m .[0m  [2m .[0m  [2m .[0m  [2m .[0m  [2m .[0m  [2m .[0m  [2m .[0m  [2m .[0m
        [2m .[0m  [2m .[0m  [2m .[0m  [2m .[0m  [1;31m()[0m  [2m .[0m  [2m .[0m  [2m .[0m  [2m .[0m  [2m .[0m  [2m .[0m  [2m .[0m  [2m .[0m  [2m .[0m  [2m .[0m
        [2m .[0m  [2m .[0m  [2m .[0m  [2m .[0m  [2m .[0m  [2m .[0m  [2m .[0m  [2m .[0m  [2m .[0m  [2m .[0m  [2m .[0m  [2m .[0m  [2m .[0m  [2m .[0m  [2m .[0m
          [2m .[0m  [2m .[0m  [2m .[0m  [2m .[0m  [2m .[0m  [2m .[0m  [2m .[0m  [2m .[0m  [2m .[0m  [2m .[0m  [2m .[0m  [2m .[0m  [2m .[0m  [2m .[0m
Player 2 plays ruby on c1: 0 points
Player 1     2   tube ready    [1;31m()[0m [1;31m()[0m [1;33m<>[0m [1;33m<>[0m [1;31m()[0m [1;36m[][0m [1;31m()[0m [1;31m()[0m [1;31m()[0m [1;36m[][0m [1;36m[][0m
Player 2     0   tube ready    [1;31m()[0m [1;31m()[0m [1;31m()[0m [1;31m()[0m [1;33m<>[0m [1;36m[][0m [1;31m()[0m [1;36m[][0m [1;33m<>[0m [1;36m[][0m [1;36m[][0m
Player 1, turn 2 of 12: where does your ruby [1;31m()[0m go?
The game is left unfinished.
