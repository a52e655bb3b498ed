import ./field
import ./fixtures { at, board_with }

fn all_ruby() -> Game { Game([:ruby; turns_each], [:ruby; turns_each]) }

fn place_all(edit game: Game, names: Str) {
  for name in names.words() { _ = game.play(:place(at(name))) }
}

test "a shape's points go to whoever completes it" {
  var game = all_ruby()
  place_all(edit game, "c1 d1 e1")
  expect (game.first.score, game.second.score) == (6, 0)
  expect game.leader() == :first and game.to_move() == :second
}

test "each player places their own string in order" {
  var first: [Color; turns_each] = [:ruby; turns_each]
  first[1] = :gold
  var game = Game(first, [:aqua; turns_each])
  place_all(edit game, "c1 d1 e1")
  expect game.board == board_with(ruby: "c1", aqua: "d1", gold: "e1")
}

test "a tumble scores for the player who turned the tube, and uses no bead" {
  var game = all_ruby()
  place_all(edit game, "c3 d2 e3")
  expect game.play(:turn(:bottom)).points() == 6
  expect (game.first.score, game.second.score) == (0, 6)
  expect game.second.placed == 1 and game.to_move() == :first
}

test "a refused move says why, and changes nothing" {
  var game = all_ruby()
  expect game.play(:turn(:left)) fails :nothing_tumbles
  expect game == all_ruby()

  place_all(edit game, "e3")
  _ = game.play(:turn(:bottom))
  place_all(edit game, "e3")
  before = copy game
  expect game.play(:place(at("e1"))) fails :cell_taken
  expect game.play(:turn(:left)) fails :already_turned
  expect game == before
}

test "the choices are each empty cell and each turn of the tube that moves a bead, once each" {
  var game = all_ruby()
  expect game.choices().map(((move, _)) => move) == List.filled_by(25, cell => Move.place(cell))

  place_all(edit game, "e3")
  placements = List.filled_by(25, cell => Move.place(cell)).filter(move => move != :place(at("e3")))
  expect game.choices().map(((move, _)) => move)
    == placements + [:turn(:bottom), :turn(:left), :turn(:right)]
}

test "both strings hold the same beads" (seed: u32) {
  var rng = random.new(seed)
  game = Game.deal(edit rng)
  for player in [game.first, game.second] {
    expect Color.all.map(color => player.string.count(bead => bead == color)) == [6, 4, 2]
  }
}

// Whether the picture shows this figure in a single color.
fn is_seen(board: Board, figure: field.Figure) -> Bool {
  Color.all.any(color => figure.spots.all(spot => board.beads[spot.cell()] == color))
}

test "whole games score as the reflected picture says, each family of copies once" {
  // The copy of each figure that's nearest the triangle stands for its family.
  figures = field.families().filter_map(family => {
    family.min_by(figure => figure.spots.sum(spot => spot.x.abs() + spot.y.abs()))
  })

  for seed in 0..200 {
    var rng = random.new(seed), paid = Set<Int>(), turns = 0
    var game = Game.deal(edit rng)
    while rng.choice(game.choices()) is some((move, previewed)) {
      seat = if turns % 2 == 0 { Seat.first } else { Seat.second }
      before = game.player(seat).score
      _ = game.play(move)

      var earned = 0
      for family, figure in figures {
        if paid.has(family) or not is_seen(game.board, figure) { continue }
        paid.add(family)
        earned += figure.cells().size * (if figure.is_ring { 2 } else { 1 })
      }

      expect game.player(seat).score == before + earned and previewed.points() == earned
      turns += 1
    }

    expect game.is_over() and turns == 24
    expect game.play(:turn(:left)) fails :game_over
  }
}
