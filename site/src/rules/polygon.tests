import ./space { heading }

fn triangle(x: i8, y: i8, turn: u8) -> Polygon {
  middle = point(F64(x), F64(y)) / 16.0
  Polygon([0.0, 100.0, 230.0].map(angle => middle + heading(angle + F64(turn)) * 9.0))
}

test "a polygon has the same area, center and inside whichever way its corners run" {
  corners = [point(0.0, 0.0), point(6.0, 0.0), point(0.0, 3.0)]
  for shape in [Polygon(corners), Polygon(corners.reversed())] {
    expect shape.area() == 9.0 and shape.center() == point(2.0, 1.0)
    expect shape.contains(point(1.0, 2.0)) and not shape.contains(point(3.0, 2.0))
  }
}

test "a polygon with no corners covers nothing" {
  nothing = Polygon([])
  square = rectangle(0.0, 0.0, 1.0, 1.0)
  expect not nothing.contains(point(0.0, 0.0))
  expect square.overlap(nothing) is none and square.without(nothing) == [square]
}

test "squares overlap where they cross, and not where they only touch" {
  square = rectangle(0.0, 0.0, 4.0, 4.0)
  expect square.overlap(rectangle(1.0, 2.0, 9.0, 9.0))?.area() == 6.0
  expect square.overlap(rectangle(4.0, 0.0, 8.0, 4.0)) is none
  expect square.without(square).is_empty()
}

test "a cut keeps each spot outside the hole once" (x: i8, y: i8, turn: u8, across: i8, up: i8) {
  (shape, hole) = (triangle(0, 0, 7), triangle(x, y, turn))
  pieces = shape.without(hole)
  spot = point(F64(across) + 0.317, F64(up) + 0.173) / 16.0
  is_kept = shape.contains(spot) and not hole.contains(spot)
  expect pieces.count(it => it.contains(spot)) == if is_kept { 1 } else { 0 }

  lost = shape.overlap(hole)?.area() else 0.0
  expect (pieces.map(it => it.area()).sum() + lost).is_near(shape.area(), 1e-4)
}

test "the gap between two shapes is that of their worst corner" {
  square = rectangle(0.0, 0.0, 10.0, 10.0)
  half = Polygon(square.corners[..3])
  expect square.gap_to(rectangle(0.0, 0.0, 13.0, 14.0)) == 5.0
  expect square.gap_to(half) == 10.0 and half.gap_to(square) == 10.0
}

test "a hull leaves out the points that are inside it" {
  square = rectangle(0.0, 0.0, 4.0, 4.0)
  expect hull([point(1.0, 2.0), point(2.0, 0.0)] + square.corners.reversed()) == square
}
