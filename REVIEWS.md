# Reviews

## 2027-01-09, at 8a9d372, where the first review didn't look
**One bug found, which loses saved moves.**

### Bug: a run that was refused a file overwrites it, once it has repeated the other run's moves
**Input.** In an empty folder, with two terminals:

1. In the first, run `--deal 3 --game g`, and leave it at its prompt.
2. In the second, run `--game g`, and type `e5` and `quit`. The file now has `e5` and `a1`.
3. In the first, type `e5`. It says `Can't save to g.`, as it should.
4. In the first, type `undo`.

Or as a script:

    (sleep 2; printf 'e5\nundo\n') | tmp/main --deal 3 --game g &
    sleep 1; echo e5 | tmp/main --game g; wait; cat g

**The right answer.** Step 4 says `Can't save to g.` again, and g keeps `e5` and `a1`. NOTES.md says
that once something else changes the file, "even a second run of the same game, it's no longer this
game's, so writing to it fails", and its rule 8 is that saving never destroys such a file. README.md
says that the file "is left alone". That's what happens if step 3 is `i1`.

**What the program did.** Step 4 gives no warning and rewrites g with no moves, so `--game g` says
`Resumed after 0 moves.` A player who comes back to an old terminal could well repeat their moves, and
the computer then repeats its replies. The same was seen in three other ways:
- With `e5`, `c1`, `e3` and `g1` in steps 2 and 3, and four undos, all eight saved moves were lost.
- If the second run stays open and step 4 is `i1`, the first run takes the file over. The second, which
  was keeping it, then gets `Can't save to g.` for its next moves.
- `level hard` in the second run, and then `level hard` and `level easy` in the first, does that too.

### What else was tried
- **A real terminal.** Ctrl-C, Ctrl-D (also in mid-line), a hangup, an arrow key, pasted lines, and
  seven settings of TERM and NO_COLOR. In 100 random sessions, colored output was the plain output
  plus color codes, and no line passed 80 columns.
- **Options and names.** 26 odd command lines, with the largest and smallest deals, and 31 odd names
  for `save`, which were then resumed.
- **Hand-written files.** 600 with random capitals, spaces and line ends, half with a stray line. Each
  resumed or named the right line, and none was changed. A line of no-break spaces counts as blank.
- **Disks and folders.** A file size limit, a failure at each of the first four syncs, and a kill in a
  write, whose hidden file the next write removed. Absolute, dangling and hard links, a linked current
  folder, and folders renamed or removed in play. Full or closed standard streams.
- **A file that may not be written.** The refusal was injected, since this session runs as root. A
  folder that may not be written is still untried.

### For the owner to decide
1. **`save` changes a name that isn't UTF-8.** Type `save caf` and then byte E9, as a Latin-1 terminal
   sends `café`. The file gets U+FFFD in that byte's place, and the answer shows it so. `--game` with
   the name as it was typed then starts a new game. Should `save` refuse such a name?
2. **A `save` that fails at its last step leaves its file behind.** With an error injected at the
   second sync, `save g` says `Can't save to g.`, yet g exists. It isn't kept up to date, and another
   `save g` is refused. The ticket for `save` said that "nothing changes". Is that close enough on a
   failing disk?

## 2027-01-09, at 8c69e31, after the `level` command
**No bug found.**

### What was tried
- **The rules.** 400 whole games were compared with a separate model of the mirrors, shapes and
  tumbles: each picture, preview, `moves` list, refusal, score and result, with six draws among them.
- **Level, undo and resuming.** 100 random sessions gave the same answers and files when they were
  resumed at every prompt. Where a person opened against the computer, `level` before the first move
  gave the same game and file as `--level`. Also odd spellings, and `level` in study.
- **Files.** Empty, cut short, with a byte-order mark, and under odd or 255-byte names. Replaced,
  removed or turned into a link during play. Links within and out of the folder, two runs on one file,
  and a game's own file or output as its input. After each of 200 kills, the file resumed.
- **Size and speed.** A 100 MB line took 0.4 s. So did the slowest of 240 hints, and the slowest of
  25 games between two hard computers took 2 s.

### For the owner to decide
Each of these is as NOTES.md says, but could hurt a player.
1. **A finished game can't be rescued if its last write fails.** Play with `--game g`, add a blank
   line to g from outside, and make the last move. The result and `Can't save to g.` are printed, and
   the program exits with 0. There's no prompt at which to `save` under another name, so the ending
   can't be studied. Should it offer one?
2. **After a change of level, the command that started a game no longer resumes it.** Run
   `--level hard --game g`, type `e5`, `level easy` and `quit`, and run it again. It exits with 2 and
   `the saved game wasn't played with --level hard`, though the computer's only move was at hard.
   Nothing says that the level is now easy, or that leaving out `--level` would work.
3. **`level` in study rewrites a finished game's file.** Resume a game that was played wholly at easy,
   and type `level hard`. The file now says `level hard`, and nothing shows what it was played at.
   Should the file wait until an undo puts the game under way again?

Also seen: a link that leads out of the folder is refused as it should be, but the error's first line
tells the player to edit package.stet.
