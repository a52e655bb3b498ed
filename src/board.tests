import random
import ./fixtures { at, board_with }
import ./mirrors { Spot }
import ./paper

fn scored(before: Board, name: Str, color: Color) -> Text {
  before.with_bead(at(name), color).shapes_since(before).map(shape => shape.name()).join(", ")
}

test "a bead in a corner makes a ring with itself" {
  corner = each("a1", "i1", "e5")
  expect scored(Board {}, corner, :gold) == "ring {corner}"
}

test "three beads along a mirror make a ring, if they're one color" {
  expect scored(board_with(ruby: "c1 d1"), "e1", :ruby) == "ring c1 d1 e1"
  expect scored(board_with(ruby: "c1 d1"), "e1", :aqua) == ""
}

test "a shape that's already complete isn't new" {
  expect scored(board_with(ruby: "e5"), "e4", :ruby) == "row e4 e5"
}

test "only the beads of complete shapes are set" {
  board = board_with(ruby: "c1 d1 e1 e3", aqua: "f1")
  cell = each(0..cell_count)
  expect board.is_set(cell) == ["c1", "d1", "e1"].has(mirrors.cell_name(cell))
}

test "a loose bead falls straight toward the side" {
  board = board_with(ruby: "e3")
  expect board.tumbled(:bottom) == board_with(ruby: "e1")
  expect board.tumbled(:left) == board_with(ruby: "d3")
  expect board.tumbled(:right) == board_with(ruby: "f3")
  expect board_with(gold: "h1").tumbled(:left) == board_with(gold: "c3")
}

test "beads pile up in the order they were in" {
  expect board_with(ruby: "e2", aqua: "e4").tumbled(:bottom) == board_with(ruby: "e1", aqua: "e2")
}

test "set beads stay, and loose ones land on them" {
  before = board_with(ruby: "d1 e1 f1 d2 e2 f2", aqua: "e4", gold: "e5")
  expect before.tumbled(:bottom) == board_with(ruby: "d1 e1 f1 d2 e2 f2", aqua: "e3", gold: "e5")
}

test "after a tumble, no loose bead has a gap below it" (board: Board, side: Side) {
  after = board.tumbled(side)
  for lane in mirrors.lanes[Int(side)] {
    for height in 1..lane.size {
      if after.beads[lane[height]] is none or board.is_set(lane[height]) { continue }
      expect after.beads[lane[height - 1]] is not none
    }
  }
}

// Grows steadily along the mirror, and is the same on any line that meets it at a right angle.
fn position_along(spot: Spot, mirror: Side) -> Int {
  (start, end) = paper.ends_of(mirror)
  paper.center(spot).gap(start) - paper.center(spot).gap(end)
}

// The cell that a bead would fall into next: one strip nearer the mirror, and no further along it.
fn cell_below(cell: Cell, side: Side) -> Cell? {
  from = mirrors.cell_spots[cell]
  below = try mirrors.cell_spots.find_where(spot => {
    is_nearer = paper.strip_of(spot, side) == paper.strip_of(from, side) - 1
    is_nearer and position_along(spot, side) == position_along(from, side)
  })

  below
}

// A slow model, with no lanes. Any loose bead with a gap below it drops a step, until none can.
fn slowly_tumbled(before: Board, side: Side) -> Board {
  belows = List.filled_by(cell_count, cell => cell_below(cell, side))
  loose = List.filled_by(cell_count, cell => cell).filter(cell => not before.is_set(cell))
  var board = before
  loop {
    unmoved = copy board
    for cell in loose {
      below = belows[cell] else continue
      if board.beads[below] is none { board.beads.swap(cell, below) }
    }

    if board == unmoved { return board }
  }
}

test "a tumble lands each bead where a slow fall would" (board: Board, side: Side) {
  expect board.tumbled(side) == slowly_tumbled(board, side)
}

test "a tumble matches a slow fall however full the triangle is" {
  side = each(Side.all)
  var rng = random.new(each(0..4)), board = Board {}
  var cells = List.filled_by(cell_count, cell => cell)
  rng.shuffle(edit cells)
  for cell in cells {
    // Most beads are ruby, so that many of them are set.
    board = board.with_bead(cell, if rng.chance(0.6) { :ruby } else { Color.all[rng.below(3)] })
    expect board.tumbled(side) == slowly_tumbled(board, side)
  }
}

test "a lone bead falls from any cell to the mirror, unless it's set in a corner" {
  (side, cell) = (each(Side.all), each(0..cell_count))
  board = Board {}.with_bead(cell, :gold)
  expect board.tumbled(side) == slowly_tumbled(board, side)

  landed = board.tumbled(side).beads.find(:gold) else panic("the bead was lost")
  is_corner = ["a1", "i1", "e5"].has(mirrors.cell_name(cell))
  expect if is_corner { landed == cell } else { mirrors.cell_spots[landed].distance(side) == 0 }
}
