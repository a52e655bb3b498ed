# Notes

## Rules that must always hold
1. Every bead that I see is a true reflection of one in the triangle.
2. A shape and all its mirror copies score once, and never again.
3. The points previewed for a move are exactly the points that it earns.
4. I can turn the tube only once, and a tumble loses no bead, makes none, and moves no set bead.
5. A move that's refused costs me nothing.
6. Until the game is over I always have a move, and we both get the same number of turns.
7. After an undo or a resume, the game goes on exactly as if I had played straight to that point,
   the computer's replies and hints included. `undo` doesn't take back a change of level, so that's at
   the level that I set last.
8. A saved game is never left half written, and saving never destroys a file that isn't this game's.
9. The points in the history add up to the scores shown.
10. Changing the level costs me no turn, and changes no bead, tube or score.
11. Changing the level before anyone has moved gives the same game as starting with that `--level`.
12. A link that leads out of the current folder is an error, so `--game` needs the file's real path.
    The program gets no more access than it has: the file that `--game` names, and the current folder.
13. A run never wipes out what another run has saved meanwhile, whatever I type.
14. When I'm told that a game can't be saved, I always get a prompt at which to save it elsewhere.
15. A finished game's file changes only if I take a move back.

## Other rules
- Nobody owns a color. Whoever completes a shape scores it.
- A bead is loose if it's in no scored shape, so a tumble can't break a shape.
- Turning the tube costs a turn.
- There are two players, each a person or the computer.
- A game between two computers doesn't pause. All its pictures are printed once it's over.
- A typed line has no length limit.
- A turn of the tube that would move no bead is refused, so it can't be used to pass.
- A player who turns the tube ends the game with one bead unplaced.
- Shapes may overlap, and each scores. Six in a line are two rows.
- A tumble scores only the shapes that stand once every bead has landed.
- Equal scores are a draw.
- The computer looks 1, 2 or 6 moves ahead, by level. It sees only what a person sees.
- A hint is the hard computer's move, whatever the level, and doesn't affect the game.
- The same deal, options, moves and changes of level always give the same game.
- An empty line shows the picture again. The end of input is the same as `quit`, and exits with 0.
- A wrong option, or input that can't be read, exits with 2.
- Color is used only on a terminal, and not if TERM is `dumb` or NO_COLOR is set and isn't empty,
  unless `--color` says otherwise.

### Changing the level
- `level` names the level, and `level easy`, `level normal` or `level hard` sets it. From its next
  move on, the computer chooses as one started at that level would.
- While a game is over, setting the level is answered with `The game is over.`, and changes nothing.
- Anything else after `level` is answered with `Choose easy, normal or hard.` Between two people,
  every `level` command is answered with `The computer isn't playing.` Neither changes anything.
- It isn't a move, so `history` doesn't list it, and `undo` leaves the level as it was last set.

### Undo and history
- `undo` takes back the latest move by a person, and any reply by the computer. It never takes back
  the computer's opening move, or a move in a game between two computers.
- `history` lists only the moves that stand, with the first player's score first.

### Saved games
- Without `--game` or `save`, no file is touched.
- The file is written when a new game begins, after each move or undo, and whenever the level is set.
  Resuming alone doesn't rewrite it.
- The file's `level` is the one that was set last, so the game resumes at that level, and that's the
  one that `--level` has to agree with. The file doesn't say what the level was before.
- In a file, capitals, extra spaces, blank lines and CR LF don't matter. Any allowed move is played
  as written, even for the computer. It has to be spelled as `moves` spells it, so not `place e3`.
- Anything else is an error that names the first wrong line, counting blank ones. If the file ends
  before its settings do, that's the line after its last.
- It's also an error if the file can't be read or created, or if `--deal`, `--first`, `--second` or
  `--level` disagrees with it. These errors exit with 2, print only on standard error, and leave the
  file alone.
- A disagreement names the file's settings, in its order, with `and` between each two, as in
  `the saved game has deal 3 and level easy. To resume it, leave out --deal and --level.`
- A finished game resumes for study, where quitting prints nothing. An undo makes it a game under way
  again. Playing a game's last move ends the program, even if the computer does so on resuming.
  But if that move can't be written, `Type save NAME to keep this game.` follows the warning, and the
  game stays open for study, even between two computers.
- `save NAME` only makes a new file, in the current folder, and leaves any earlier file as it stands.
  With no name, or more than one word, it isn't a command. Only spaces and tabs separate those words.
- A NAME that isn't UTF-8, or holds U+FFFD or a control character (U+0000 to U+001F, U+007F to
  U+009F), is answered with `Can't save under that name.`, before any other refusal.
- If a move or an undo leaves the file behind the game, `Can't save to NAME.` comes once, after the
  standings and any result. If setting the level does, it comes after `The level is now …`, and the
  level is still set. Play goes on, and the next move, undo or setting of the level tries again.
- If something else changes the file during play, even a second run of the same game, it's no longer
  this game's, so writing to it fails. A run that has been refused stays refused, even if the file
  goes back to what it was. If the file is removed, it's made again.
- Saving recovers after a disk error. But if a failed write reached the file, and the file can't be
  read back to see that, it's treated as another run's, because of rule 13.
