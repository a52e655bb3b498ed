# Notes

## Open questions
SPEC.md is a short brief, so these were decided here. The owner may want them otherwise.
- **Who owns a color?** Nobody. Each player places the next bead of an open string, and whoever
  completes a shape scores it. With a color each, trial games were mostly blocking, and the first
  player won three in four.
- **Which beads are loose?** Those that are in no scored shape. So a tumble can't break a shape.
- **Does turning the tube cost a turn?** Yes. It takes the place of a bead.
- **How many players?** Two, each a person or the computer.

## Rules that must always hold
1. Every bead that I see is a true reflection of one in the triangle.
2. A shape and all its mirror copies score once, and never again.
3. The points previewed for a move are exactly the points that it earns.
4. I can turn the tube only once, and a tumble loses no bead, makes none, and moves no set bead.
5. A move that's refused costs me nothing.
6. Until the game is over I always have a move, and we both get the same number of turns.
