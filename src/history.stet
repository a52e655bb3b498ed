// The moves that stand, and the game that they lead to. Only this module adds a move to them or
// takes one back.
import random
import ./computer { Level }
import ./game { Game, Move, Outcome, Seat }
import ./record { Record }
import ./setup { Setup }

// A move that stands, and the points that it earned. An undo goes back to `before` and `rng`.
pub data Turn { before: Game, rng: random.Rng, move: Move, points: Int }

pub type History {
  pub readonly setup: Setup,
  pub readonly turns: List<Turn> = [],
  pub readonly game: Game,
  pub readonly rng: random.Rng,  // This breaks the computer's ties.
}
  // The game and the computer's random numbers are where the moves that stand lead from the deal.
  claim identical(@setup.opening(), (@game_after(0), @rng_after(0)))
  claim every at, turn in @turns {
    next_game(turn.before, turn.move) == @game_after(at + 1)
      and identical(next_rng(turn.before, turn.rng, @setup), @rng_after(at + 1))
  }

  // The points in the history add up to the scores, now and after each earlier move.
  claim every count in 0..=@turns.size {
    @game_after(count).first.score == points_of(:first, @turns[..count])
      and @game_after(count).second.score == points_of(:second, @turns[..count])
  }

spec fn History.game_after(self, moves: Int) -> Game {
  if 0 <= moves < @turns.size { @turns[moves].before } else { @game }
}

spec fn History.rng_after(self, moves: Int) -> random.Rng {
  if 0 <= moves < @turns.size { @turns[moves].rng } else { @rng }
}

spec fn points_of(seat: Seat, turns: [Turn]) -> Int {
  turns.sum(turn => if turn.before.to_move() == seat { turn.points } else { 0 })
}

// Only claims use this. It returns none if the move isn't allowed.
fn next_game(game: Game, move: Move) -> Game? {
  var next = game
  _ = next.play(move) catch _ { return none }
  next
}

pub fn History.new(setup: Setup) -> History {
  (game, rng) = setup.opening()
  History { setup, game, rng }
}

// Plays the record's moves, which have to be allowed.
pub fn History.replay(saved: Record) -> History {
  claim result.setup == saved.setup and result.moves() == saved.moves

  var history = History(saved.setup)
  for at, move in saved.moves {
    invariant history.moves() == saved.moves[..at]

    _ = history.play(move) catch _ { panic("a record's moves are checked as it's read") }
  }

  history
}

pub fn History.moves(self) -> List<Move> { @turns.map(turn => turn.move) }

pub fn History.record(self) -> Record { Record { setup: @setup, moves: @moves() } }

// This isn't a move, so an undo doesn't take it back.
pub fn History.set_level(edit self, level: Level) { @setup.level = level }

pub fn History.is_computers_turn(self) -> Bool {
  not @game.is_over() and @setup.controller(@game.to_move()) == :computer
}

// Only `play` uses up random numbers. So a hint doesn't change how the computer plays afterward,
// and it makes no difference whether the computer's move was chosen or read from a file.
pub fn History.choose_move(self, level: Level) -> Move {
  var rng = copy @rng
  computer.choose_move(@game, level, edit rng)
}

pub fn History.play(edit self, move: Move) -> Outcome {
  claim succeeds == (old @game).preview(move) returns _
  claim if fails { identical(self, old self) }

  // It's the game's own move, so it takes one turn, and only the mover gains.
  claim if succeeds {
    spec mover = (old @game).to_move()
    spec was = (old @game).player(mover)
    Game.play(move: move) returned _
      and @game.player(mover).turns_taken() == was.turns_taken() + 1
      and @game.player(mover).score == was.score + (old @game).preview(move).points()
      and @game.player(mover.other()) == (old @game).player(mover.other())
  }

  // The move is added to the history, with all that's needed to take it back.
  claim if succeeds {
    spec points = (old @game).preview(move).points()
    identical(@turns, old @turns + [Turn { before: old @game, rng: old @rng, move, points }])
  }

  before = copy @game
  outcome = @game.play(move)
  @turns.push(Turn { before, rng: @rng, move, points: outcome.points() })
  @rng = next_rng(before, @rng, @setup)
  outcome
}

// The random numbers after a move in `game`. They don't depend on which move it is.
fn next_rng(game: Game, rng: random.Rng, setup: Setup) -> random.Rng {
  claim if setup.is_person(game.to_move()) { identical(result, rng) }

  var next = rng
  if setup.controller(game.to_move()) == :computer { computer.skip_choice(game, edit next) }
  next
}

// Every move of `before` still stands.
pub spec fn History.continues(self, before: History) -> Bool {
  before.turns.size <= @turns.size and identical(@turns[..before.turns.size], before.turns)
}

// Returns the moves that it took back, in the order that they were played.
pub fn History.undo(edit self) -> List<Turn> {
  claim @has_undone(old self)
  claim result.size == (old @turns).size - @turns.size

  latest = @turns.find_last_where(turn => @setup.controller(turn.before.to_move()) == :human)
    else return []

  undone = @turns.split_off(latest)
  @game = undone[0].before
  @rng = undone[0].rng
  undone
}

// The latest move by a person is gone, with the computer's replies and nothing else, and the game
// and the computer are as they were before it. If no person has moved, nothing is taken back.
pub spec fn History.has_undone(self, before: History) -> Bool {
  opaque  // Callers only pass this on, and their proofs are far slower if they look inside it.

  kept = @turns.size
  kept <= before.turns.size
    and identical(@turns, before.turns[..kept])
    and @game == before.game_after(kept)
    and identical(@rng, before.rng_after(kept))
    and if kept == before.turns.size {
      every turn in before.turns { not @setup.is_person(turn.before.to_move()) }
    } else {
      every at in kept..before.turns.size {
        @setup.is_person(before.turns[at].before.to_move()) == (at == kept)
      }
    }
}

spec fn differ_only_in_level(one: Setup, other: Setup) -> Bool {
  Setup { ..one, level: other.level } == other
}

// Histories with the same deal, players and moves have the same game and random numbers, whether
// they got there by undos, from a file or by playing straight through, and at whatever levels.
pub proof fn same_moves_same_game(one: History, other: History) {
  require differ_only_in_level(one.setup, other.setup) and one.moves() == other.moves()
  claim one.game == other.game and identical(one.rng, other.rng)

  agree_after(one, other, one.turns.size)
}

proof fn agree_after(one: History, other: History, count: Int) {
  require differ_only_in_level(one.setup, other.setup) and one.moves() == other.moves()
  require 0 <= count <= one.turns.size
  claim one.game_after(count) == other.game_after(count)
  claim identical(one.rng_after(count), other.rng_after(count))

  if count > 0 {
    agree_after(one, other, count - 1)
    prove one.moves()[count - 1] == other.moves()[count - 1]
  }
}
