// The rings and rows of the reflected picture. All the mirror copies of a shape are made of the
// same real beads, so a shape is kept as its cells, and is listed once however often it's seen.
import ./mirrors { Cell, Side, Spot }
import ./paper

// A ring is the six spots around a point, and a row is five spots along a strip.
pub table Kind | spot_count: Int | points_per_bead: Int {
  ring         | 6               | 2
  row          | 5               | 1
}

// `cells` is sorted, and has no repeats.
pub data Shape { kind: Kind, cells: List<Cell> } where cells.size <= 6

// A shape that the mirrors help with takes fewer real beads, so it's worth less.
pub fn Shape.points(self) -> Int {
  claim result == if @kind == :ring { 2 * @cells.size } else { @cells.size }

  @kind.points_per_bead * @cells.size
}

pub const all: List<Shape> = list_shapes()

// Every shape in the picture has a copy that starts in the triangle, so only those are traced.
fn list_shapes() -> List<Shape> {
  var shapes = List<Shape>()
  for kind in Kind.all {
    for start in mirrors.cell_spots {
      for first in Side.all {
        for second in Side.all {
          if second != first { shapes.push_unique(trace_shape(kind, start, first, second)) }
        }
      }
    }
  }

  shapes
}

// Walks from spot to spot, across the edges that are parallel to `first` and then to `second`.
// Crossing those two in turn follows a strip, and crossing all three in turn circles a point.
fn trace_shape(kind: Kind, start: Spot, first: Side, second: Side) -> Shape {
  var edges: List<Side> = [first, second]
  if kind == :ring {
    edges.append(Side.all.filter(side => side != first and side != second))
  }

  var cells = List<Cell>(), spot = start
  for step in 0..kind.spot_count {
    cells.push_unique(spot.cell())
    spot = spot.neighbor(edges[step % edges.size])
  }

  Shape { kind, cells: cells.sorted() }
}

pub fn Shape.name(self) -> Text { "{@kind.name} {@cells.map(mirrors.cell_name).join(" ")}" }

const is_list_exact: Bool = check_list()

// Each family of mirror copies on paper is one entry of `all`, which has the cells that every copy
// shows, and `all` has no other entry.
fn check_list() -> Bool {
  var by_family = Map<List<(Int, Int)>, Shape>()
  for figure in paper.figures() {
    if figure.spots.size != (if figure.is_ring { 6 } else { 5 }) { return false }
    cells = Set.of(figure.spots.map(spot => spot.cell())).keys().sorted()
    shape = Shape { kind: if figure.is_ring { :ring } else { :row }, cells }
    if by_family.get_or_insert(figure.family(), shape) != shape { return false }
  }

  seen = by_family.values()
  seen.size == all.size
    and seen.all(shape => seen.count(other => other == shape) == 1 and all.has(shape))
}

// The claims on scoring add up `all`, so this is what ties them to the picture.
pub proof fn each_family_of_copies_is_listed_once() { claim is_list_exact }
