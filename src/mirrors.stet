// The geometry of the kaleidoscope. The plane is tiled with small triangles, called spots. The 25
// that lie between the three mirrors are the cells, and every other spot shows one of them.
import ./paper

// How many strips of spots lie between a mirror and the opposite corner.
pub const side_length = 5
pub const cell_count = side_length * side_length

// A place for a real bead. Cells are numbered from left to right, and from the bottom strip up.
pub type Cell = Int where 0 <= it < cell_count

pub type Side = bottom | left | right

// x counts spots to the right of the triangle's middle, and y counts strips above its bottom.
pub data Spot { x: Int, y: Int }

pub fn Spot.points_up(self) -> Bool { (@x + @y).floor_mod(2) == 0 }

// How many whole strips lie between this spot and a mirror. It's negative behind the mirror.
pub fn Spot.distance(self, side: Side) -> Int {
  match side {
    :bottom => @y
    :left => (side_length - 1 + @x - @y).floor_div(2)
    :right => (side_length - 1 - @x - @y).floor_div(2)
  }
}

pub fn Spot.is_real(self) -> Bool { @y >= 0 and @x.abs() + @y < side_length }

// The spot that shares this one's edge that is parallel to `side`.
pub fn Spot.neighbor(self, side: Side) -> Spot {
  step = if @points_up() { 1 } else { -1 }
  match side {
    :bottom => Spot { x: @x, y: @y - step }
    :left => Spot { x: @x - step, y: @y }
    :right => Spot { x: @x + step, y: @y }
  }
}

// This spot's image in one of the three mirrors.
pub fn Spot.reflected(self, side: Side) -> Spot {
  // The image is as far behind the mirror as the spot is in front of it.
  claim result.distance(side) == -1 - @distance(side)

  // It's where a real mirror would put it.
  claim paper.is_image(paper.center(result), paper.center(self), side)

  strips = @distance(side)
  shift = if @points_up() { strips } else { strips + 1 }
  match side {
    :bottom => Spot { x: @x, y: -1 - @y }
    :left => Spot { x: @x - 1 - 2 * strips - shift, y: @y + shift }
    :right => Spot { x: @x + 1 + 2 * strips + shift, y: @y + shift }
  }
}

// The spot of each cell.
pub const cell_spots: List<Spot> = list_real_spots()

fn list_real_spots() -> List<Spot> {
  var spots = List<Spot>()
  for y in 0..side_length {
    for x in (y + 1 - side_length)..(side_length - y) { spots.push(Spot { x, y }) }
  }

  spots
}

// The cell that's seen at this spot, found by following the light back from mirror to mirror.
pub fn Spot.cell(self) -> Cell {
  var spot = self
  while Side.all.first_where(side => spot.distance(side) < 0) is some(mirror) {
    spot = spot.reflected(mirror)
  }

  cell_spots.find(spot) else panic("a spot in front of all three mirrors is a cell")
}

// For each side, the lines of cells that run straight away from it, with the nearest cell first.
pub const lanes: List<List<List<Cell>>> = Side.all.map(list_lanes)

fn list_lanes(side: Side) -> List<List<Cell>> {
  others = Side.all.filter(other => other != side)
  var found = List<List<Cell>>()
  for offset in (1 - side_length)..side_length {
    lane = cell_spots.filter(spot => spot.distance(others[0]) - spot.distance(others[1]) == offset)
    found.push(lane.sorted_by(spot => spot.distance(side)).map(spot => spot.cell()))
  }

  found
}

// A letter for the cell's column and a number for its strip, from a1 to i1 and up to e5.
pub fn cell_name(cell: Cell) -> Text {
  spot = cell_spots[cell]
  "{Char("abcdefghi"[spot.x + side_length - 1])}{spot.y + 1}"
}

pub fn cell_named(name: Str) -> Cell? {
  for cell in 0..cell_count {
    if cell_name(cell) == name { return cell }
  }

  none
}
