test "the real spots are the cells, and each shows itself" {
  expect cell_spots.size == cell_count
  for x in -20..=20 {
    for y in -20..=20 {
      spot = Spot { x, y }
      expect spot.is_real() == (cell_spots[spot.cell()] == spot)
    }
  }
}

test "each cell has a name of its own" {
  cell = each(0..cell_count)
  expect cell_named(cell_name(cell)) == cell
}

expect cell_name(0) == "a1"
expect cell_name(8) == "i1"
expect cell_name(24) == "e5"
expect cell_named(each("a2", "j1", "e6", "e0", "")) is none

// Where a spot's center is on paper, if a spot's edge is 2 long.
fn center(spot: Spot) -> (F64, F64) {
  thirds = 3 * spot.y + (if spot.points_up() { 1 } else { 2 })
  (F64(spot.x), F64(thirds) / F64(3).sqrt())
}

// The schoolbook reflection of a point in the line through two others.
fn mirror_image(point: (F64, F64), from: (F64, F64), to: (F64, F64)) -> (F64, F64) {
  (dx, dy) = (to.0 - from.0, to.1 - from.1)
  along = ((point.0 - from.0) * dx + (point.1 - from.1) * dy) / (dx * dx + dy * dy)
  (2.0 * (from.0 + along * dx) - point.0, 2.0 * (from.1 + along * dy) - point.1)
}

test "a reflection is where a real mirror would put it" (x: i8, y: i8, side: Side) {
  spot = Spot { x, y }
  left = (-5.0, 0.0)
  right = (5.0, 0.0)
  top = (0.0, F64(75).sqrt())
  expected = match side {
    :bottom => mirror_image(center(spot), left, right)
    :left => mirror_image(center(spot), left, top)
    :right => mirror_image(center(spot), right, top)
  }

  actual = center(spot.reflected(side))
  expect (actual.0 - expected.0).abs() + (actual.1 - expected.1).abs() < 1e-9
}

test "a spot and its image show the same cell" (x: i8, y: i8, side: Side) {
  spot = Spot { x, y }
  expect spot.reflected(side).cell() == spot.cell()
}

test "neighbors are one strip apart, and only in one direction" (x: i8, y: i8, side: Side) {
  spot = Spot { x, y }
  for other in Side.all {
    gap = spot.neighbor(side).distance(other) - spot.distance(other)
    expect gap.abs() == (if other == side { 1 } else { 0 })
  }
}

test "a side's lanes hold each cell once" {
  cells = lanes[Int(each(Side.all))].flat_map(lane => copy lane)
  expect cells.size == cell_count and Set.of(cells).size == cell_count
}
