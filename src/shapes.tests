import ./field

fn points_of(name: Str) -> Int? { all.first_where(shape => shape.name() == name)?.points() }

expect all.count(shape => shape.kind == :ring) == 21
expect all.count(shape => shape.kind == :row) == 75

test "the mirrors complete shapes from fewer beads" {
  expect points_of("ring e5") == 2
  expect points_of("ring c1 d1 e1") == 6
  expect points_of("ring d1 e1 f1 d2 e2 f2") == 12
  expect points_of("row e4 e5") == 2
  expect points_of("row b1 c1 d1 e1 f1") == 5
}

test "each family of mirror copies in the picture is exactly one shape" {
  var found = List<Int>()
  for family in field.families() {
    position = all.find_where(shape => {
      family.all(figure => {
        figure.is_ring == (shape.kind == :ring)
          and figure.cells() == shape.cells.map(cell => Int(cell))
      })
    })

    found.push(position else panic("no shape is made of {family[0].cells()}"))
  }

  expect found.sorted() == List.filled_by(all.size, position => position)
}
