// The picture as it would be measured on paper. The game never uses this: it's what the game's own
// geometry is checked against, so it mustn't share that geometry's shortcuts.
import ./mirrors { Side, Spot }

// A spot's edge is 2 long. `thirds` is the height in thirds of a strip, which keeps it whole.
pub data Point { x: Int, thirds: Int }

pub fn center(spot: Spot) -> Point {
  is_upright = (spot.x + spot.y) % 2 == 0
  Point { x: spot.x, thirds: 3 * spot.y + (if is_upright { 1 } else { 2 }) }
}

// Three times the square of the distance between two points.
pub fn Point.gap(self, other: Point) -> Int {
  across = @x - other.x
  up = @thirds - other.thirds
  3 * across * across + up * up
}

const left_corner = Point { x: -5, thirds: 0 }
const right_corner = Point { x: 5, thirds: 0 }
const top_corner = Point { x: 0, thirds: 15 }

// The triangle is on your left as you go from a mirror's first end to its second.
pub table ends_of(mirror: Side) -> (Point, Point) {
  :bottom => (left_corner, right_corner)
  :left   => (top_corner, left_corner)
  :right  => (right_corner, top_corner)
}

// A point's image is the only other point that's as far as it is from each end of the mirror.
pub spec fn is_image(image: Point, point: Point, mirror: Side) -> Bool {
  (start, end) = ends_of(mirror)
  image != point and image.gap(start) == point.gap(start) and image.gap(end) == point.gap(end)
}

// Numbers the strips that are parallel to a mirror, from 0 for the one just in front of it.
pub fn strip_of(spot: Spot, mirror: Side) -> Int {
  (start, end) = ends_of(mirror)
  point = center(spot)
  twice_area = (end.x - start.x) * (point.thirds - start.thirds)
    - (end.thirds - start.thirds) * (point.x - start.x)

  twice_area.floor_div(30)  // A mirror is 10 long, and a strip is 3 thirds high.
}

// Reflects all the spots together, until the one at `leader` is inside the triangle.
pub fn traced_back(spots: [Spot], leader: Size) -> List<Spot> {
  var traced = copy spots
  while Side.all.first_where(side => strip_of(traced[leader], side) < 0) is some(mirror) {
    traced = traced.map(spot => spot.reflected(mirror))
  }

  traced
}

// One ring or row, as it's seen in the picture. These are found by measuring distances, and the
// build checks `shapes.all` against them. field.tests has a Figure too, which is found another way
// for the tests. They're kept apart so that one slip can't get past both the proof and the tests.
pub data Figure { is_ring: Bool, spots: List<Spot> }

// The rings and rows of a patch that reaches past the view on every side.
pub fn figures() -> List<Figure> {
  var found = List<Figure>()
  for y in -4..=8 {
    for x in -20..=20 {
      // A ring is the spots that touch a point where edges meet.
      if (x + y) % 2 != 0 {
        found.push(Figure { is_ring: true, spots: spots_near(Point { x, thirds: 3 * y }, 4) })
      }

      // A row is a spot, and the next two each way in one of its three strips.
      middle = Spot { x, y }
      near = spots_near(center(middle), 12)
      for side in Side.all {
        spots = near.filter(spot => strip_of(spot, side) == strip_of(middle, side))
        found.push(Figure { is_ring: false, spots })
      }
    }
  }

  found
}

// `max_gap` is at most 12, which is the length of an edge.
fn spots_near(point: Point, max_gap: Int) -> List<Spot> {
  var spots = List<Spot>()
  strip = point.thirds.floor_div(3)
  for y in (strip - 1)..=(strip + 1) {
    for x in (point.x - 2)..=(point.x + 2) {
      if center(Spot { x, y }).gap(point) <= max_gap { spots.push(Spot { x, y }) }
    }
  }

  spots
}

// The same for all of a figure's mirror copies, and for no other figure. It's the first, in a fixed
// order, of the copies that have a spot in the triangle.
pub fn Figure.family(self) -> List<(Int, Int)> {
  copies = List.filled_by(@spots.size, leader => {
    traced_back(@spots, leader).map(spot => (spot.x, spot.y)).sorted()
  })

  copies.min() else panic("a figure has spots")
}
