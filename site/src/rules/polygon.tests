import random
import ./space { heading }

fn triangle(x: i8, y: i8, turn: u8) -> Polygon {
  middle = point(F64(x), F64(y)) / 16.0
  Polygon([0.0, 100.0, 230.0].map(angle => middle + heading(angle + F64(turn)) * 9.0))
}

test "a polygon has the same area, center and inside whichever way its corners run" {
  corners = [point(0.0, 0.0), point(6.0, 0.0), point(0.0, 3.0)]
  for shape in [Polygon(corners), Polygon(corners.reversed())] {
    expect shape.area() == 9.0 and shape.center() == point(2.0, 1.0)
    expect shape.contains(point(1.0, 2.0)) and not shape.contains(point(3.0, 2.0))
  }
}

test "corners that make a dart, a bow tie or a star aren't convex" {
  corners: List<Point> = each(
    [point(0.0, 0.0), point(5.0, 0.001), point(10.0, 0.0), point(5.0, 8.0)],
    [point(0.0, 0.0), point(4.0, 4.0), point(4.0, 0.0), point(0.0, 4.0)],
    List.filled_by(5, i => heading(F64(i) * 144.0)),
    [point(0.0, 0.0), point(4.0, 0.0), point(0.0, F64.nan())],
  )
  offset = each(point(0.0, 0.0), point(-900.0, 700.0))
  moved = corners.map(it => it + offset)
  expect not is_convex(moved) and not is_convex(moved.reversed())
}

test "a shape is still convex when it's far away, and seen almost edge on" (turn: u8) {
  (long, short) = (each(1.0, 500.0), each(0.0, 1e-15, 1e-9, 0.02))
  ring = List.filled_by(72, i => heading(F64(i) * 5.0) * point(long, short))
  offset = each(0.0, 60_000.0)
  expect is_convex(ring.map(it => turned(it, heading(F64(turn))) + offset))
}

test "a polygon with no corners covers nothing" {
  nothing = Polygon([])
  square = rectangle(0.0, 0.0, 1.0, 1.0)
  expect not nothing.contains(point(0.0, 0.0))
  expect square.overlap(nothing) is none and square.without(nothing) == [square]
}

test "a polygon that has shrunk to a point or a line covers nothing" {
  (near, far) = (point(1.0, 1.0), each(point(1.0, 1.0), point(2.0, 2.0)))
  expect not Polygon([near, near, far]).contains(point(9.0, 9.0))
}

test "a corner that rounding has split in two hides none of the inside" {
  split = [point(4.0, 4.0), point(4.000000000000001, 4.0)]
  square = Polygon([point(0.0, 4.0), point(0.0, 0.0), point(4.0, 0.0)] + split)
  expect square.contains(point(2.0, 2.0)) and not square.contains(point(2.0, 5.0))
}

test "squares overlap where they cross, and not where they only touch" {
  square = rectangle(0.0, 0.0, 4.0, 4.0)
  expect square.overlap(rectangle(1.0, 2.0, 9.0, 9.0))?.area() == 6.0
  expect square.overlap(rectangle(4.0, 0.0, 8.0, 4.0)) is none
  expect square.without(square).is_empty()
}

test "a cut keeps each spot outside the hole once" (x: i8, y: i8, turn: u8, across: i8, up: i8) {
  (shape, hole) = (triangle(0, 0, 7), triangle(x, y, turn))
  pieces = shape.without(hole)
  spot = point(F64(across) + 0.317, F64(up) + 0.173) / 16.0
  is_kept = shape.contains(spot) and not hole.contains(spot)
  expect pieces.count(it => it.contains(spot)) == if is_kept { 1 } else { 0 }

  lost = shape.overlap(hole)?.area() else 0.0
  expect (pieces.map(it => it.area()).sum() + lost).is_near(shape.area(), 1e-4)
}

test "the gap between two shapes is that of their worst corner" {
  square = rectangle(0.0, 0.0, 10.0, 10.0)
  half = Polygon(square.corners[..3])
  expect square.gap_to(rectangle(0.0, 0.0, 13.0, 14.0)) == 5.0
  expect square.gap_to(half) == 10.0 and half.gap_to(square) == 10.0
}

test "a hull leaves out the points that are inside it" {
  square = rectangle(0.0, 0.0, 4.0, 4.0)
  expect hull([point(1.0, 2.0), point(2.0, 0.0)] + square.corners.reversed()) == square
}

test "a hull is convex, and holds all of its points" (pegs: List<(i8, i8)>) {
  points = pegs.map(((x, y)) => point(F64(x), F64(y)))
  shape = hull(points)
  expect is_convex(shape.corners) and shape.area() >= 0.0
  expect shape.is_empty() or points.all(it => shape.contains(it))
}

// Corners on a small grid often fall on each other and on each other's edges. Turning the grid
// leaves it to rounding which side they fall on.
fn shape_on_grid(edit rng: random.Rng, turn: Point) -> Polygon {
  pegs = List.filled_by(4, _ => point(F64(rng.below(4)), F64(rng.below(4))))
  Polygon(hull(pegs).corners.map(peg => turned(peg, turn)))
}

fn turned(spot: Point, turn: Point) -> Point { turn * spot.x + turn.perpendicular() * spot.y }

test "shapes that share corners and edges are cut and overlapped rightly" (seed: u32) {
  var rng = random.new(seed)
  turn = heading(rng.float() * 360.0)
  shape = shape_on_grid(edit rng, turn)
  (first, second) = (shape_on_grid(edit rng, turn), shape_on_grid(edit rng, turn))
  pieces = shape.without(first).flat_map(piece => piece.without(second))
  shared = shape.overlap(first)
  expect pieces.all(it => is_convex(it.corners)) and is_convex(shared?.corners else [])
  for _ in 0..200 {
    spot = turned(point(rng.float(), rng.float()) * 3.0, turn)
    is_kept = shape.contains(spot) and not first.contains(spot) and not second.contains(spot)
    expect pieces.count(it => it.contains(spot)) == if is_kept { 1 } else { 0 }
    expect (shared?.contains(spot) else false) == (shape.contains(spot) and first.contains(spot))
  }
}
