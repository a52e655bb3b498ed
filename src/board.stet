// The beads in the triangle, and the shapes that they make.
import ./mirrors { Cell, Side, cell_count }
import ./shapes { Shape }

pub type Color = ruby | aqua | gold

pub data Board { beads: [Color?; cell_count] = [none; cell_count] }

spec fn Board.is_all(self, color: Color, cells: [Cell]) -> Bool {
  every cell in cells { @beads[cell] == color }
}

// A shape is complete when all of its cells hold beads of one color.
pub fn Board.completes(self, shape: Shape) -> Bool {
  claim result == (shape.cells.size > 0 and any color: Color { @is_all(color, shape.cells) })

  first = shape.cells.first() else return false
  color = @beads[first] else return false
  shape.cells.all(cell => @beads[cell] == color)
}

// A bead is set if it's part of a complete shape. The others are loose.
pub fn Board.is_set(self, cell: Cell) -> Bool {
  claim result
    == (@beads[cell] is some(color)
      and any shape in shapes.all { shape.cells.has(cell) and @is_all(color, shape.cells) })

  shapes.all.any(shape => @completes(shape) and shape.cells.has(cell))
}

// The points of all the complete shapes, each counted once.
pub spec fn Board.worth(self) -> Int {
  shapes.all.sum(shape => if @completes(shape) { shape.points() } else { 0 })
}

pub spec fn Board.keeps_shapes_of(self, before: Board) -> Bool {
  every shape in shapes.all {
    if before.completes(shape) { @completes(shape) }
  }
}

// The shapes that are complete now, and weren't before.
pub fn Board.shapes_since(self, before: Board) -> List<Shape> {
  claim if @keeps_shapes_of(before) {
    result.sum(shape => shape.points()) == @worth() - before.worth()
  }

  claim every shape in result {
    shapes.all.has(shape) and @completes(shape) and not before.completes(shape)
  }

  claim every shape in shapes.all {
    if @completes(shape) and not before.completes(shape) { result.has(shape) }
  }

  shapes.all.filter(shape => @completes(shape) and not before.completes(shape))
}

pub fn Board.with_bead(self, cell: Cell, color: Color) -> Board {
  require @beads[cell] is none
  claim result.keeps_shapes_of(self)

  var board = self
  board.beads[cell] = color
  board
}

spec fn keeps_set_beads(before: Board, after: Board) -> Bool {
  every cell in 0..cell_count {
    if before.is_set(cell) { after.beads[cell] == before.beads[cell] }
  }
}

// Lets each loose bead fall straight toward `side`, until it meets the mirror or another bead.
pub fn Board.tumbled(self, side: Side) -> Board {
  // No bead is lost, made or recolored, and set beads stay where they are.
  claim every color: Color { result.beads.count_of(color) == @beads.count_of(color) }
  claim result.beads.count(bead => bead is not none) == @beads.count(bead => bead is not none)
  claim keeps_set_beads(self, result)
  claim result.keeps_shapes_of(self)

  var board = self
  for lane in mirrors.lanes[Int(side)] {
    // Only loose beads move, so each lane leaves the set ones where they were.
    invariant keeps_set_beads(self, board)

    for start, cell in lane {
      if @beads[cell] is none or @is_set(cell) { continue }
      var height = start
      while height > 0 and board.beads[lane[height - 1]] is none {
        invariant keeps_set_beads(self, board) and not @is_set(lane[height])

        board.beads.swap(lane[height], lane[height - 1])
        height -= 1
      }
    }
  }

  board
}
