// Helpers that set up positions for tests.
import ./board { Board }
import ./mirrors { Cell }

pub fn at(name: Str) -> Cell {
  mirrors.cell_named(name) else panic("no cell is named {name}")
}

// Each argument names the cells of one color, as in "a1 b1".
pub fn board_with(ruby: Str = "", aqua: Str = "", gold: Str = "") -> Board {
  var board = Board {}
  for name in ruby.words() { board.beads[at(name)] = :ruby }
  for name in aqua.words() { board.beads[at(name)] = :aqua }
  for name in gold.words() { board.beads[at(name)] = :gold }
  board
}
