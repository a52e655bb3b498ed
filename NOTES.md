# Notes

## Rules that must always hold
1. Every bead that I see is a true reflection of one in the triangle.
2. A shape and all its mirror copies score once, and never again.
3. The points previewed for a move are exactly the points that it earns.
4. I can turn the tube only once, and a tumble loses no bead, makes none, and moves no set bead.
5. A move that's refused costs me nothing.
6. Until the game is over I always have a move, and we both get the same number of turns.
7. After an undo or a resume, the game goes on exactly as if I had played straight to that point,
   the computer's replies and hints included, at the level that I set last.
8. The points in the history add up to the scores shown.
9. Changing the level costs me no turn, and changes no bead, tube or score. Before anyone has moved,
   it gives the same game as starting with that `--level`.
10. A saved game is never left half written. Whatever I type, saving never destroys a file that isn't
    this game's, or what another run has saved meanwhile.
11. When I'm told that a game can't be saved, I always get a prompt at which to save it elsewhere.
12. A finished game's file changes only if I take a move back.
13. The program reaches only the file that `--game` names, and the current folder. A link that leads
    out of that folder is an error.

## Other rules

### Playing
- A tumble scores only the shapes that stand once every bead has landed.
- Shapes may overlap, and each scores. Six in a line are two rows.
- The computer looks 1, 2 or 6 moves ahead, by level. It sees only what a person sees.
- A hint doesn't affect the game.
- The same deal, options, moves and changes of level always give the same game.
- `undo` never takes back the computer's opening move, or a move in a game between two computers.
- `history` gives the first player's score first, and doesn't list changes of level.

### Input and output
- A typed line has no length limit.
- An empty line shows the picture again. The end of input is the same as `quit`, and exits with 0.
- A wrong option, or input that can't be read, exits with 2.
- A game between two computers doesn't pause. All its pictures are printed once it's over.
- Color is used only on a terminal, and not if TERM is `dumb` or NO_COLOR is set and isn't empty,
  unless `--color` says otherwise.

### The level
- After a change of level, the computer chooses as one started at that level would.
- While a game is over, setting the level is answered with `The game is over.`
- Anything but a level's name after `level` is answered with `Choose easy, normal or hard.` Between two
  people, every `level` command is answered with `The computer isn't playing.` Neither changes anything.

### Resuming and study
- In a file, capitals, extra spaces, blank lines and CR LF don't matter. Any allowed move is played
  as written, even for the computer. It has to be spelled as `moves` spells it, so not `place e3`.
- Anything else is an error that names the first wrong line, counting blank ones. If the file ends
  before its settings do, that's the line after its last.
- It's also an error if the file can't be read or created, or if `--deal`, `--first`, `--second` or
  `--level` disagrees with it. It holds only the level that was set last. These errors exit with 2,
  print only on standard error, and leave the file alone.
- A disagreement names the file's settings, in its order, with `and` between each two, as in
  `the saved game has deal 3 and level easy. To resume it, leave out --deal and --level.`
- In study, quitting prints nothing, and an undo makes it a game under way again.
- Playing a game's last move ends the program, even if the computer does so on resuming. But if that
  move can't be written, `Type save NAME to keep this game.` follows the warning, and study begins,
  even between two computers.

### Saving
- With `--game`, a new game's file is written before its first move.
- `save NAME` leaves any earlier file as it stands. With no name, or more than one word, it isn't a
  command. Only spaces and tabs separate those words.
- A NAME that isn't UTF-8, or holds U+FFFD or a control character (U+0000 to U+001F, U+007F to
  U+009F), is answered with `Can't save under that name.`, before any other refusal.
- If a move or an undo leaves the file behind the game, `Can't save to NAME.` comes once, after the
  standings and any result. If setting the level does, it comes after `The level is now …`, and the
  level is still set. The next move, undo or setting of the level tries again, even if it's the same level.
