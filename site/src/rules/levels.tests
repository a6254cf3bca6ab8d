import ./brightness
import ./light
import ./polygon { Polygon }
import ./tracer

fn is_convex(shape: Polygon) -> Bool {
  shape.edges()
    .all(edge => shape.corners.all(it => (edge.to - edge.from).cross(it - edge.from) >= 0.0))
}

test "no two levels have the same title" { expect Set.of(all.map(it => it.title)).size == all.size }

test "each target is its drawing, with no stray light from the other picture" {
  level = all[each(0..all.size)]
  puzzle = cutting.puzzle_of(level.drawings)
  for i, drawing in level.drawings {
    parts = light.thrown(puzzle.parts_of(puzzle.pictures[i]))
    expect parts.size == drawing.shapes.size
    for shape in drawing.shapes.map(cutting.read_shape) {
      expect is_convex(shape) and shape.corners.all(it => brightness.frame().contains(it))
      expect parts.any(part => part.whole.gap_to(shape) < 1e-9)
    }
  }
}

test "a second picture comes later than the first" {
  for level in all {
    if level.drawings is [first, second] { expect first.time < second.time }
  }
}

test "single rays give each target's brightness" {
  puzzle = cutting.puzzle_of(all[each(0..all.size)].drawings)
  for picture in puzzle.pictures {
    for i in 0..brightness.spot_count by 23 {
      traced =
        tracer.brightness_at(puzzle.shards, puzzle.solution, picture.time, brightness.spot(i))
      expect picture.target[i] == traced
    }
  }
}

test "shards can't knock into each other, however they're turned" {
  shards = cutting.puzzle_of(all[each(0..all.size)].drawings).shards
  for i, shard in shards {
    for other in shards[..i] {
      expect (shard.pivot - other.pivot).length() > shard.radius() + other.radius()
    }
  }
}

test "no picture passes with one of its patches left out" {
  puzzle = cutting.puzzle_of(all[each(0..all.size)].drawings)
  for picture in puzzle.pictures {
    parts = light.thrown(puzzle.parts_of(picture))
    for part in parts {
      lit = brightness.measure(parts.filter(it => it != part))
      expect brightness.match_percent(lit, picture.target) < brightness.pass_mark
    }
  }
}

// Each level's title, and the tilt, lean and spin that put each of its shards in place.
const seatings: List<(Text, List<(Int, Int, Int)>)> = [
  ("Kite", [(-1109, 1019, 253)]),
  ("Sailboat", [(-1136, 2753, 257), (-1232, 1764, 339), (-1380, -30, 70)]),
  ("Candle", [(-891, 1222, 351), (-894, -303, 81), (-934, -1727, 220), (-1061, -3425, 174)]),
  (
    "Cottage",
    [
      (-954, 2282, 125), (-826, 1566, 275), (-890, 339, 140), (-500, -1339, 202),
      (-875, -2211, 214),
    ],
  ),
  (
    "Fish",
    [
      (-1367, -333, 186), (-1335, -642, 282), (-1662, -2029, 181), (-1199, -2824, 291),
      (-959, -3812, 130),
    ],
  ),
  (
    "Fox",
    [
      (-716, 3048, 340), (-442, 1583, 298), (-1193, 1312, 193), (-550, 389, 277),
      (-977, -1182, 181), (-199, -2382, 29),
    ],
  ),
  (
    "Cat",
    [
      (-1204, 498, 59), (-583, -302, 36), (-1648, -745, 323), (-1538, -1425, 86),
      (-1722, -1938, 157), (-486, -3310, 205), (-674, -3467, 0),
    ],
  ),
  (
    "Lotus",
    [
      (-1087, 4193, 147), (-1005, 3972, 19), (-1558, 2502, 356), (-1190, 1077, 262),
      (-1869, 603, 124), (-572, -971, 310),
    ],
  ),
  (
    "Growing",
    [
      (-642, 1172, 254), (-444, 2882, 78), (-1434, 120, 187), (-1224, -1055, 295), (-1510, 192, 72),
      (-425, -2687, 325), (-693, -1389, 287),
    ],
  ),
  (
    "Hat trick",
    [
      (-1073, 3757, 70), (-610, 1065, 349), (-878, 141, 90), (-552, -155, 18), (-1380, 1221, 279),
      (-1198, -1166, 187), (-1424, -216, 304), (-424, -3133, 161),
    ],
  ),
  (
    "Wings",
    [
      (-594, 1371, 279), (-952, 2483, 92), (-1375, -231, 151), (-768, -984, 321), (-1258, 448, 326),
      (-1015, -2033, 159), (-1104, -536, 191), (-566, -1077, 44),
    ],
  ),
]

// If this fails for a level that people have played, their saved mirrors no longer make its
// picture. A new level needs a row of its own.
test "the levels' titles and seating haven't changed" {
  expect all.size == seatings.size
  for (title, seating) in seatings {
    level = all.first_where(it => it.title == title) else panic("a level has lost its title")
    expect cutting.puzzle_of(level.drawings).solution
        .map(it => (Int(it.tilt), Int(it.lean), Int(it.spin)))
      == seating
  }
}
