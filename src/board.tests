import ./setup { at, board_with }

fn scored(before: Board, name: Str, color: Color) -> Text {
  before.with_bead(at(name), color).shapes_since(before).map(shape => shape.name()).join(", ")
}

test "a bead in a corner makes a ring with itself" {
  corner = each("a1", "i1", "e5")
  expect scored(Board {}, corner, :gold) == "ring {corner}"
}

test "three beads along a mirror make a ring, if they're one color" {
  expect scored(board_with(ruby: "c1 d1"), "e1", :ruby) == "ring c1 d1 e1"
  expect scored(board_with(ruby: "c1 d1"), "e1", :aqua) == ""
}

test "a shape that's already complete isn't new" {
  expect scored(board_with(ruby: "e5"), "e4", :ruby) == "row e4 e5"
}

test "only the beads of complete shapes are set" {
  board = board_with(ruby: "c1 d1 e1 e3", aqua: "f1")
  cell = each(0..cell_count)
  expect board.is_set(cell) == ["c1", "d1", "e1"].has(mirrors.cell_name(cell))
}
