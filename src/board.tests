import ./setup { at, board_with }

fn scored(before: Board, name: Str, color: Color) -> Text {
  before.with_bead(at(name), color).shapes_since(before).map(shape => shape.name()).join(", ")
}

test "a bead in a corner makes a ring with itself" {
  corner = each("a1", "i1", "e5")
  expect scored(Board {}, corner, :gold) == "ring {corner}"
}

test "three beads along a mirror make a ring, if they're one color" {
  expect scored(board_with(ruby: "c1 d1"), "e1", :ruby) == "ring c1 d1 e1"
  expect scored(board_with(ruby: "c1 d1"), "e1", :aqua) == ""
}

test "a shape that's already complete isn't new" {
  expect scored(board_with(ruby: "e5"), "e4", :ruby) == "row e4 e5"
}

test "only the beads of complete shapes are set" {
  board = board_with(ruby: "c1 d1 e1 e3", aqua: "f1")
  cell = each(0..cell_count)
  expect board.is_set(cell) == ["c1", "d1", "e1"].has(mirrors.cell_name(cell))
}

test "a loose bead falls straight toward the side" {
  board = board_with(ruby: "e3")
  expect board.tumbled(:bottom) == board_with(ruby: "e1")
  expect board.tumbled(:left) == board_with(ruby: "d3")
  expect board.tumbled(:right) == board_with(ruby: "f3")
  expect board_with(gold: "h1").tumbled(:left) == board_with(gold: "c3")
}

test "beads pile up in the order they were in" {
  expect board_with(ruby: "e2", aqua: "e4").tumbled(:bottom) == board_with(ruby: "e1", aqua: "e2")
}

test "set beads stay, and loose ones land on them" {
  before = board_with(ruby: "d1 e1 f1 d2 e2 f2", aqua: "e4", gold: "e5")
  expect before.tumbled(:bottom) == board_with(ruby: "d1 e1 f1 d2 e2 f2", aqua: "e3", gold: "e5")
}

test "after a tumble, no loose bead has a gap below it" (board: Board, side: Side) {
  after = board.tumbled(side)
  for lane in mirrors.lanes[Int(side)] {
    for height in 1..lane.size {
      if after.beads[lane[height]] is none or board.is_set(lane[height]) { continue }
      expect after.beads[lane[height - 1]] is not none
    }
  }
}
