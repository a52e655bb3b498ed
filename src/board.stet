// The beads in the triangle, and the shapes that they make.
import ./mirrors { Cell, cell_count }
import ./shapes { Shape }

pub type Color = ruby | aqua | gold

pub data Board { beads: [Color?; cell_count] = [none; cell_count] }

// A shape is complete when all of its cells hold beads of one color.
pub fn Board.completes(self, shape: Shape) -> Bool {
  first = shape.cells.first() else return false
  color = @beads[first] else return false
  shape.cells.all(cell => @beads[cell] == color)
}

// A bead is set if it's part of a complete shape. The others are loose.
pub fn Board.is_set(self, cell: Cell) -> Bool {
  shapes.all.any(shape => @completes(shape) and shape.cells.has(cell))
}

// The shapes that are complete now, and weren't before.
pub fn Board.shapes_since(self, before: Board) -> List<Shape> {
  shapes.all.filter(shape => @completes(shape) and not before.completes(shape))
}

pub fn Board.with_bead(self, cell: Cell, color: Color) -> Board {
  require @beads[cell] is none

  var board = self
  board.beads[cell] = color
  board
}
