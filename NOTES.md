# Notes

## Open questions
SPEC.md is a short brief, so these were decided here. The owner may want them otherwise.
- **Who owns a color?** Nobody. Each player places the next bead of an open string, and whoever
  completes a shape scores it. With a color each, trial games were mostly blocking, and the first
  player won three in four.
- **Which beads are loose?** Those that are in no scored shape. So a tumble can't break a shape.
- **Does turning the tube cost a turn?** Yes. It takes the place of a bead.
- **How many players?** Two, each a person or the computer.
- **Should a game between two computers pause for whoever is watching?** It doesn't. All 24 pictures
  are printed at once when the game is over, which takes a few seconds at the hard level.

## Rules that must always hold
1. Every bead that I see is a true reflection of one in the triangle.
2. A shape and all its mirror copies score once, and never again.
3. The points previewed for a move are exactly the points that it earns.
4. I can turn the tube only once, and a tumble loses no bead, makes none, and moves no set bead.
5. A move that's refused costs me nothing.
6. Until the game is over I always have a move, and we both get the same number of turns.

## Other rules
- A turn of the tube that would move no bead is refused, so it can't be used to pass.
- A player who turns the tube ends the game with one bead unplaced.
- Shapes may overlap, and each scores. Six in a line are two rows.
- A tumble scores only the shapes that stand once every bead has landed.
- Equal scores are a draw.
- The computer looks 1, 2 or 6 moves ahead, by level. It sees only what a person sees.
- A hint is the hard computer's move, whatever the level, and doesn't affect the game.
- The same deal, options and moves always give the same game.
- An empty line shows the picture again. The end of input is the same as `quit`, and exits with 0.
- A wrong option, or input that can't be read, exits with 2.
- Color is used only on a terminal, and not if TERM is `dumb` or NO_COLOR is set and isn't empty,
  unless `--color` says otherwise.
