// The rules of play: whose turn it is, which moves are allowed, and what they earn.
import random
import ./board { Board, Color }
import ./mirrors { Cell, Side, cell_count }
import ./shapes { Shape }

// With 25 cells, this leaves even the last bead a choice of two.
pub const turns_each = 12

// Both players get these beads, each in an order of their own.
const full_string: [Color; turns_each] = [
  :ruby,
  :ruby,
  :ruby,
  :ruby,
  :ruby,
  :ruby,
  :aqua,
  :aqua,
  :aqua,
  :aqua,
  :gold,
  :gold,
]

pub type Seat = first | second
pub type Move = place(Cell) | turn(Side)
pub type Refusal = game_over | cell_taken | already_turned | nothing_tumbles

pub type BeadCount = Int where 0 <= it <= turns_each

pub data Player {
  string: [Color; turns_each],
  placed: BeadCount = 0,
  has_turned: Bool = false,
  score: Int = 0,
}

// What a move does: the board after it, and the shapes that it completes.
pub data Outcome { board: Board, shapes: List<Shape> }

pub type Game { pub readonly board: Board, pub readonly first: Player, pub readonly second: Player }
  // Every complete shape has been paid for exactly once.
  claim @first.score + @second.score == @board.worth()
  // The triangle holds as many beads as were placed.
  claim @board.beads.count(bead => bead is not none) == @first.placed + @second.placed
  // The players take turns, and neither gets more than their share.
  claim @second.turns_taken() <= @first.turns_taken() <= @second.turns_taken() + 1
  claim @first.turns_taken() <= turns_each

pub fn Seat.other(self) -> Seat {
  if self == :first { :second } else { :first }
}

pub fn Player.turns_taken(self) -> Int {
  @placed + (if @has_turned { 1 } else { 0 })
}

pub fn Outcome.points(self) -> Int { @shapes.sum(shape => shape.points()) }

pub fn Game.new(first: [Color; turns_each], second: [Color; turns_each]) -> Game {
  // The triangle starts empty, and both players start level, with a whole string and the tube.
  claim result.board.beads.all(bead => bead is none) and result.to_move() == :first
  claim result.first.string == first and result.second.string == second
  claim every seat: Seat {
    result.player(seat).score == 0 and result.player(seat).turns_taken() == 0
  }

  Game { board: Board {}, first: Player { string: first }, second: Player { string: second } }
}

pub fn Game.deal(edit rng: random.Rng) -> Game {
  var first = copy full_string, second = copy full_string
  rng.shuffle(edit first)
  rng.shuffle(edit second)
  Game(first, second)
}

pub fn Game.player(self, seat: Seat) -> Player {
  match seat {
    :first => @first
    :second => @second
  }
}

pub fn Game.to_move(self) -> Seat {
  if @first.turns_taken() == @second.turns_taken() { :first } else { :second }
}

pub fn Game.is_over(self) -> Bool {
  claim result == (@first.turns_taken() == 12 and @second.turns_taken() == 12)

  @second.turns_taken() == turns_each
}

pub fn Game.next_bead(self) -> Color {
  require not @is_over()

  player = @player(@to_move())
  player.string[player.placed]
}

// The player with the higher score, or none if they're level.
pub fn Game.leader(self) -> Seat? {
  // Nobody leads without being ahead, and whoever is ahead leads.
  claim every seat: Seat {
    (result == seat) == (@player(seat).score > @player(seat.other()).score)
  }

  if @first.score == @second.score { return none }
  if @first.score > @second.score { :first } else { :second }
}

// What the move would do. It fails if the move isn't allowed.
pub fn Game.preview(self, move: Move) -> Outcome {
  // These are the only reasons for refusing a move.
  claim fails
    == (@is_over() or match move {
      :place(cell) => @board.beads[cell] is not none
      :turn(side) => @player(@to_move()).has_turned or @board.tumbled(side) == @board
    })

  // A placement puts the mover's next bead in the named cell, and leaves every other cell alone.
  spec mover = @player(@to_move())
  claim if succeeds and move is :place(named) {
    every cell in 0..cell_count {
      result.board.beads[cell]
        == if cell == named { mover.string[mover.placed] } else { @board.beads[cell] }
    }
  }

  claim if succeeds and move is :turn(side) { result.board == @board.tumbled(side) }

  // A move earns what it adds to the picture, and breaks no shape.
  claim if succeeds { result.points() == result.board.worth() - @board.worth() }
  claim if succeeds { result.board.keeps_shapes_of(@board) }

  // It names the shapes that it completes, and never one that was complete, and so paid for,
  // before.
  claim if succeeds {
    every shape: Shape {
      result.shapes.has(shape)
        == (shapes.all.has(shape) and result.board.completes(shape) and not @board.completes(shape))
    }
  }

  if @is_over() { fail Refusal.game_over }
  board = match move {
    :place(cell) => {
      if @board.beads[cell] is not none { fail Refusal.cell_taken }
      @board.with_bead(cell, @next_bead())
    }
    :turn(side) => {
      if @player(@to_move()).has_turned { fail Refusal.already_turned }
      @board.tumbled(side)
    }
  }

  if board == @board { fail Refusal.nothing_tumbles }
  Outcome { board, shapes: board.shapes_since(@board) }
}

pub fn Game.play(edit self, move: Move) -> Outcome {
  // A move does exactly what its preview said, and only the mover gains.
  spec mover = (old self).to_move()
  claim if (old self).preview(move) returns previewed {
    succeeds
      and result == previewed
      and @board == previewed.board
      and @player(mover).score == (old self).player(mover).score + previewed.points()
      and @player(mover.other()) == (old self).player(mover.other())
  }

  claim if succeeds { result == (old self).preview(move) }
  claim if fails { self == old self }

  // Nobody ever loses a point.
  claim @first.score >= old @first.score and @second.score >= old @second.score

  claim if succeeds { @to_move() == mover.other() }

  // A placement uses up one bead and not the tube, a tumble uses no bead, and no string is changed.
  claim if succeeds {
    spec was = (old self).player(mover)
    match move {
      :place(_) =>
        @player(mover).placed == was.placed + 1 and @player(mover).has_turned == was.has_turned
      :turn(_) => @player(mover).placed == was.placed
    }
  }

  claim @first.string == old @first.string and @second.string == old @second.string

  // Nobody turns the tube twice.
  claim if succeeds and move is :turn(_) {
    not (old self).player(mover).has_turned and @player(mover).has_turned
  }

  claim if (old self).player(mover).has_turned { @player(mover).has_turned }

  outcome = @preview(move)
  edit player = if @to_move() == :first { @first } else { @second }
  player.score += outcome.points()
  match move {
    :place(_) => player.placed += 1
    :turn(_) => player.has_turned = true
  }

  @board = outcome.board
  outcome
}

pub const all_moves: List<Move> =
  List.filled_by(cell_count, cell => Move.place(cell)) + Side.all.map(side => Move.turn(side))

// Each move that's allowed, with what it would do.
pub fn Game.choices(self) -> List<(Move, Outcome)> {
  // No move that's allowed is left out, and each entry is such a move with its own preview.
  claim every move: Move {
    if @preview(move) returns outcome { result.has((move, outcome)) }
  }

  claim every choice in result { @preview(choice.0) == choice.1 }

  // Until the game is over, the player to move has a move.
  claim result.is_empty() == @is_over()

  var choices = List<(Move, Outcome)>()
  for at, move in all_moves {
    invariant every tried in all_moves[..at] {
      if @preview(tried) returns outcome { choices.has((tried, outcome)) }
    }

    outcome = @preview(move) catch _ { continue }
    choices.push((move, outcome))
  }

  choices
}

// Some cell is always empty, so nobody is ever forced to turn the tube. `Game.choices` claims less,
// since the move that it promises could be a tumble.
pub proof fn there_is_always_room(game: Game) { claim game.board.beads.has(none) }
