// The computer player. It searches only the moves of the triangle, and judges them by the game's
// own scoring, which counts the shapes of the whole reflected picture.
import random
import ./game { Game, Move, Outcome, Seat }

// `depth` is how many moves it looks at, counting its own.
pub table Level | depth: Int {
  easy          | 1
  normal        | 2
  hard          | 6
}

// What an unused turn of the tube is thought to be worth, while there's still time to use it.
// Without this, the computer would waste its turn on the first tumble that did no harm.
const tube_value = 2
const late_turn = 10

// More than any difference in score.
const unbeatable = 1_000_000

// Among the moves that look best, picks at random from those that score most right now.
pub fn choose_move(game: Game, level: Level, edit rng: random.Rng) -> Move {
  require not game.is_over()

  var choices = shuffled_choices(game, edit rng)
  choices.sort_by(((_, outcome)) => -outcome.points())

  var best: Move? = none, best_value = -unbeatable
  for (move, _) in choices {
    value = -search(after(game, move), level.depth - 1, -unbeatable, -best_value)
    if value > best_value {
      best = move
      best_value = value
    }
  }

  best else panic("a game that isn't over has a move")
}

// Uses up the random numbers that choosing a move would, without the search.
pub fn skip_choice(game: Game, edit rng: random.Rng) { _ = shuffled_choices(game, edit rng) }

fn shuffled_choices(game: Game, edit rng: random.Rng) -> List<(Move, Outcome)> {
  var choices = game.choices()
  rng.shuffle(edit choices)
  choices
}

// Negamax with alpha-beta pruning. It returns the game's value to the player to move, or `low` or
// `high` if the value is beyond one of them.
fn search(game: Game, depth: Int, low: Int, high: Int) -> Int {
  if depth == 0 or game.is_over() { return judge(game).clamp(low, high) }

  // Trying the richest moves first lets more of the others be pruned.
  var choices = game.choices()
  choices.sort_by(((_, outcome)) => -outcome.points())

  var best = low
  for (move, _) in choices {
    best = -search(after(game, move), depth - 1, -high, -best)
    if best >= high { break }
  }

  best
}

fn after(game: Game, move: Move) -> Game {
  var next = game
  _ = next.play(move) catch _ { panic("a move from the game's own choices is allowed") }
  next
}

// How far ahead the player to move is.
fn judge(game: Game) -> Int {
  seat = game.to_move()
  prospects(game, seat) - prospects(game, seat.other())
}

fn prospects(game: Game, seat: Seat) -> Int {
  player = game.player(seat)
  can_use_tube = not player.has_turned and game.second.turns_taken() < late_turn
  player.score + (if can_use_tube { tube_value } else { 0 })
}
