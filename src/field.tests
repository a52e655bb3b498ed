// A slow model of the shapes, for tests. It finds them in the reflected picture, and tells mirror
// copies apart by reflecting whole shapes, without looking at which cells they're made of.
import ./mirrors { Side, Spot }

// One shape as it's seen in the picture. It isn't paper.Figure, because the proofs rest on that one
// and this is a second opinion. These come from offsets that are listed by hand, and not from
// distances, and their copies from reflecting outward, and not from tracing back to the triangle.
pub data Figure { is_ring: Bool, spots: List<Spot> }

fn figure(is_ring: Bool, spots: [Spot]) -> Figure {
  Figure { is_ring, spots: spots.sorted_by(spot => (spot.y, spot.x)) }
}

// Offsets from a spot that points up: the ring around its tip, and then the rows.
const ring: List<(Int, Int)> = [(-1, 0), (0, 0), (1, 0), (-1, 1), (0, 1), (1, 1)]

const rows: List<List<(Int, Int)>> = [
  [(-2, 0), (-1, 0), (0, 0), (1, 0), (2, 0)],
  [(-1, -1), (0, -1), (0, 0), (1, 0), (1, 1)],
  [(1, -1), (0, -1), (0, 0), (-1, 0), (-1, 1)],
]

// Every ring and row in a patch that reaches well past the triangle.
fn visible_figures() -> List<Figure> {
  var figures = List<Figure>()
  for x in -14..=14 {
    for y in -7..=11 {
      flip = if (x + y) % 2 == 0 { 1 } else { -1 }
      if flip == 1 { figures.push(figure(true, shifted(ring, x, y, flip))) }
      for row in rows { figures.push(figure(false, shifted(row, x, y, flip))) }
    }
  }

  figures
}

fn shifted(offsets: [(Int, Int)], x: Int, y: Int, flip: Int) -> List<Spot> {
  offsets.map(((dx, dy)) => Spot { x: x + dx, y: y + flip * dy })
}

// The visible figures, in groups that are mirror copies of each other.
pub fn families() -> List<List<Figure>> {
  visible = visible_figures()
  in_patch = Set.of(visible)
  var seen = Set<Figure>(), groups = List<List<Figure>>()
  for first in visible {
    if seen.has(first) { continue }
    var group = List<Figure>(), waiting: List<Figure> = [first]
    while waiting.pop() is some(next) {
      // Copies outside the patch are followed too, since they may lead back into it.
      if seen.has(next) or next.spots.any(spot => spot.x.abs() + spot.y.abs() > 40) { continue }
      seen.add(next)
      if in_patch.has(next) { group.push(next) }
      for side in Side.all {
        waiting.push(figure(next.is_ring, next.spots.map(spot => spot.reflected(side))))
      }
    }

    groups.push(group)
  }

  groups
}

pub fn Figure.cells(self) -> List<Int> {
  Set.of(@spots.map(spot => Int(spot.cell()))).keys().sorted()
}
