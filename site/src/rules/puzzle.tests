import ./polygon { rectangle }
import ./space { point, vector }

const at_noon = [Request { name: "Square", time: sun.noon }]

fn square_at(x: F64, y: F64, z: F64) -> Shard {
  Shard { pivot: vector(x, y, z), outline: rectangle(-5.0, -5.0, 5.0, 5.0) }
}

fn aimed(shard: Shard, x: F64) -> Setting {
  mirror.aim(shard.pivot, sun.ray(sun.noon), point(x, 0.0), 0)
}

test "settings in which one shard blocks another aren't a puzzle" {
  shards = [square_at(0.0, -60.0, 80.0), square_at(0.0, -52.0, 70.0)]
  expect Puzzle(shards, shards.map(it => aimed(it, 0.0)), at_noon) fails Flaw.blocked
}

test "settings that leave the frame dark aren't a puzzle" {
  shard = square_at(0.0, -60.0, 80.0)
  expect Puzzle([shard], [aimed(shard, 50.0)], at_noon) fails Flaw.dark
}

test "a shard whose light misses the frame is no part of the picture" {
  (left, right) = (square_at(-20.0, -60.0, 80.0), square_at(20.0, -60.0, 80.0))
  puzzle = Puzzle([left, right], [aimed(left, 0.0), aimed(right, 50.0)], at_noon)
  expect puzzle.parts_of(puzzle.pictures[0]).map(it => it is not none) == [true, false]
  expect puzzle.matches([aimed(left, 0.0), aimed(right, -50.0)]) == [100]
  expect puzzle.matches([aimed(left, 20.0), aimed(right, 50.0)]) == [0]
}
