import ./brightness
import ./light
import ./polygon { Polygon }
import ./tracer

fn is_convex(shape: Polygon) -> Bool {
  shape.edges()
    .all(edge => shape.corners.all(it => (edge.to - edge.from).cross(it - edge.from) >= 0.0))
}

test "no two levels have the same title" { expect Set.of(all.map(it => it.title)).size == all.size }

test "each target is its drawing, with no stray light from the other picture" {
  level = all[each(0..all.size)]
  puzzle = cutting.puzzle_of(level.drawings)
  for i, drawing in level.drawings {
    parts = light.thrown(puzzle.parts_of(puzzle.pictures[i]))
    expect parts.size == drawing.shapes.size
    for shape in drawing.shapes.map(cutting.read_shape) {
      expect is_convex(shape) and shape.corners.all(it => brightness.frame().contains(it))
      expect parts.any(part => part.whole.gap_to(shape) < 1e-9)
    }
  }
}

test "a second picture comes later than the first" {
  for level in all {
    if level.drawings is [first, second] { expect first.time < second.time }
  }
}

test "single rays give each target's brightness" {
  puzzle = cutting.puzzle_of(all[each(0..all.size)].drawings)
  for picture in puzzle.pictures {
    for i in 0..brightness.spot_count by 23 {
      traced =
        tracer.brightness_at(puzzle.shards, puzzle.solution, picture.time, brightness.spot(i))
      expect picture.target[i] == traced
    }
  }
}

test "shards can't knock into each other, however they're turned" {
  shards = cutting.puzzle_of(all[each(0..all.size)].drawings).shards
  for i, shard in shards {
    for other in shards[..i] {
      expect (shard.pivot - other.pivot).length() > shard.radius() + other.radius()
    }
  }
}

test "no picture passes with one of its patches left out" {
  puzzle = cutting.puzzle_of(all[each(0..all.size)].drawings)
  for picture in puzzle.pictures {
    parts = light.thrown(puzzle.parts_of(picture))
    for part in parts {
      lit = brightness.measure(parts.filter(it => it != part))
      expect brightness.match_percent(lit, picture.target) < brightness.pass_mark
    }
  }
}
