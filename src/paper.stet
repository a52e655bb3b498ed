// The picture as it would be measured on paper. The game never uses this: it's what the game's own
// geometry is checked against, so it mustn't share that geometry's shortcuts.
import ./mirrors { Side, Spot }

// A spot's edge is 2 long. `thirds` is the height in thirds of a strip, which keeps it whole.
pub data Point { x: Int, thirds: Int }

pub fn center(spot: Spot) -> Point {
  is_upright = (spot.x + spot.y) % 2 == 0
  Point { x: spot.x, thirds: 3 * spot.y + (if is_upright { 1 } else { 2 }) }
}

// Three times the square of the distance between two points.
pub fn Point.gap(self, other: Point) -> Int {
  across = @x - other.x
  up = @thirds - other.thirds
  3 * across * across + up * up
}

const left_corner = Point { x: -5, thirds: 0 }
const right_corner = Point { x: 5, thirds: 0 }
const top_corner = Point { x: 0, thirds: 15 }

// The triangle is on your left as you go from a mirror's first end to its second.
table ends_of(mirror: Side) -> (Point, Point) {
  :bottom => (left_corner, right_corner)
  :left   => (top_corner, left_corner)
  :right  => (right_corner, top_corner)
}

// A point's image is the only other point that's as far as it is from each end of the mirror.
pub spec fn is_image(image: Point, point: Point, mirror: Side) -> Bool {
  (start, end) = ends_of(mirror)
  image != point and image.gap(start) == point.gap(start) and image.gap(end) == point.gap(end)
}

// Numbers the strips that are parallel to a mirror, from 0 for the one just in front of it.
pub fn strip_of(spot: Spot, mirror: Side) -> Int {
  (start, end) = ends_of(mirror)
  point = center(spot)
  twice_area = (end.x - start.x) * (point.thirds - start.thirds)
    - (end.thirds - start.thirds) * (point.x - start.x)

  twice_area.floor_div(30)  // A mirror is 10 long, and a strip is 3 thirds high.
}

// Reflects all the spots together, until the one at `leader` is inside the triangle.
pub fn traced_back(spots: [Spot], leader: Size) -> List<Spot> {
  var traced = copy spots
  while Side.all.first_where(side => strip_of(traced[leader], side) < 0) is some(mirror) {
    traced = traced.map(spot => spot.reflected(mirror))
  }

  traced
}
