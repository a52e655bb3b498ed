import ./board { Color }
import ./fixtures { at, play_at_random }
import ./mirrors { Side }

fn random_position(edit rng: random.Rng, moves: Int) -> Game {
  var game = Game.deal(edit rng)
  _ = play_at_random(edit game, edit rng, moves)
  game
}

// Looks at every line of play, with no pruning.
fn plain_search(game: Game, depth: Int) -> Int {
  if depth == 0 { return judge(game) }
  values = game.choices().map(((move, _)) => -plain_search(after(game, move), depth - 1))
  values.max() else judge(game)
}

test "pruning never changes a position's value" {
  var rng = random.new(each(0..3))
  game = random_position(edit rng, each(10, 15, 19, 22))
  expect search(game, 3, -unbeatable, unbeatable) == plain_search(game, 3)
}

test "the chosen move is as good as any" {
  var rng = random.new(each(0..3))
  (level, moves) = each((Level.easy, 5), (Level.normal, 9), (Level.hard, 20), (Level.hard, 23))
  game = random_position(edit rng, moves)
  move = choose_move(game, level, edit rng)
  expect -plain_search(after(game, move), level.depth - 1) == plain_search(game, level.depth)
}

test "it sees a ring that only the mirror completes" {
  var game = Game([:ruby; 12], [:ruby; 12]), rng = random.new(each(0..5))
  for name in ["c1", "d1"] { _ = game.play(:place(at(name))) }
  expect choose_move(game, :easy, edit rng) == :place(at("e1"))
}

test "it turns the tube when that scores most" {
  var game = Game([:ruby; 12], [:ruby; 12]), rng = random.new(each(0..5))
  (side, names) = each((Side.bottom, "c1 d4 e2"), (Side.left, "b2 g1 e2"), (Side.right, "h2 c1 e2"))
  for name in names.words() { _ = game.play(:place(at(name))) }
  expect choose_move(game, :easy, edit rng) == :turn(side)
}

test "looking further ahead wins most games, from either seat" {
  seat = each(Seat.all)
  var wins = 0
  for seed in 0..30 {
    var rng = random.new(seed)
    var game = Game.deal(edit rng)
    while not game.is_over() {
      _ = game.play(
        choose_move(game, if game.to_move() == seat { :normal } else { :easy }, edit rng)
      )
    }

    if game.leader() == seat { wins += 1 }
  }

  expect wins >= 20
}

expect Level.all.map(level => level.depth) == [1, 2, 6]

// How much the player to move gains on the other if both play perfectly. It doesn't use `judge`.
fn best_gain(game: Game) -> Int {
  gains = game.choices().map(((move, outcome)) => outcome.points() - best_gain(after(game, move)))
  gains.max() else 0
}

test "the hard computer plays the last six moves perfectly" {
  var rng = random.new(each(0..20))
  game = random_position(edit rng, 18)
  move = choose_move(game, :hard, edit rng)
  expect game.preview(move).points() - best_gain(after(game, move)) == best_gain(game)
}

test "early in the game, it doesn't spend the tube on a tumble that scores nothing" {
  var string: [Color; 12] = [:ruby; 12]
  string[2] = :gold
  var game = Game(string, string), rng = random.new(each(0..40))
  for name in ["a1", "i1", "e5", "e3"] { _ = game.play(:place(at(name))) }
  expect game.choices().all(((_, outcome)) => outcome.points() == 0)
  expect game.choices().any(((move, _)) => move is :turn(_))
  expect choose_move(game, :easy, edit rng) is :place(_)
}

test "once the game is over, only the scores count, and not an unused tube" {
  var game = Game([:ruby; 12], [:aqua; 12])
  for move in [Move.place(at("e3")), :turn(:bottom)] { _ = game.play(move) }
  while game.choices().first() is some((move, _)) { _ = game.play(move) }
  expect game.second.has_turned and not game.first.has_turned
  expect judge(game) == game.first.score - game.second.score
}

test "skipping a choice uses up the same random numbers as making it" {
  var rng = random.new(each(0..3))
  (level, moves) = each((Level.easy, 0), (Level.normal, 9), (Level.hard, 20), (Level.hard, 23))
  game = random_position(edit rng, moves)
  var skipped = copy rng
  skip_choice(game, edit skipped)
  _ = choose_move(game, level, edit rng)
  expect skipped.next() == rng.next()
}
