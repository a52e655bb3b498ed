// Positions, games and files that the tests share.
import random
import ./board { Board }
import ./game { Game, Move }
import ./mirrors { Cell }

// The file of a game that has no moves yet.
pub const deal_3 = "deal 3\nfirst human\nsecond computer\nlevel normal\n"

// The moves of a whole game, one to a line, with no newline after the last.
pub const first_24_cells: Text =
  "a1 b1 c1 d1 e1 f1 g1 h1 i1 b2 c2 d2 e2 f2 g2 h2 c3 d3 e3 f3 g3 d4 e4 f4".replace(" ", "\n")

pub fn at(name: Str) -> Cell {
  mirrors.cell_named(name) else panic("no cell is named {name}")
}

// Each argument names the cells of one color, as in "a1 b1".
pub fn board_with(ruby: Str = "", aqua: Str = "", gold: Str = "") -> Board {
  var board = Board {}
  for name in ruby.words() { board.beads[at(name)] = :ruby }
  for name in aqua.words() { board.beads[at(name)] = :aqua }
  for name in gold.words() { board.beads[at(name)] = :gold }
  board
}

// Returns the moves that it played.
pub fn play_at_random(edit game: Game, edit rng: random.Rng, count: Int) -> List<Move> {
  var moves = List<Move>()
  for _ in 0..count {
    (move, _) = rng.choice(game.choices()) else panic("the game ended early")
    _ = game.play(move)
    moves.push(move)
  }

  moves
}
