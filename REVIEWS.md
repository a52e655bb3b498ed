# Reviews

## 2027-01-09, at 8c69e31, after the `level` command
**No bug found.**

### What was tried
- **The rules.** 400 whole games were compared with a separate model of the mirrors, shapes and
  tumbles: each picture, preview, `moves` list, refusal, score and result, with six draws among them.
- **Level, undo and resuming.** 100 random sessions gave the same answers and files when they were
  resumed at every prompt. Where a person opened against the computer, `level` before the first move
  gave the same game and file as `--level`. Also odd spellings, and `level` in study.
- **Files.** Empty, cut short, with a byte-order mark, and under odd or 255-byte names. Replaced,
  removed or turned into a link during play. Links within and out of the folder, two runs on one file,
  and a game's own file or output as its input. After each of 200 kills, the file resumed.
- **Size and speed.** A 100 MB line took 0.4 s. So did the slowest of 240 hints, and the slowest of
  25 games between two hard computers took 2 s.

### For the owner to decide
Each of these is as NOTES.md says, but could hurt a player.
1. **A finished game can't be rescued if its last write fails.** Play with `--game g`, add a blank
   line to g from outside, and make the last move. The result and `Can't save to g.` are printed, and
   the program exits with 0. There's no prompt at which to `save` under another name, so the ending
   can't be studied. Should it offer one?
2. **After a change of level, the command that started a game no longer resumes it.** Run
   `--level hard --game g`, type `e5`, `level easy` and `quit`, and run it again. It exits with 2 and
   `the saved game wasn't played with --level hard`, though the computer's only move was at hard.
   Nothing says that the level is now easy, or that leaving out `--level` would work.
3. **`level` in study rewrites a finished game's file.** Resume a game that was played wholly at easy,
   and type `level hard`. The file now says `level hard`, and nothing shows what it was played at.
   Should the file wait until an undo puts the game under way again?

Also seen: a link that leads out of the folder is refused as it should be, but the error's first line
tells the player to edit package.stet.
