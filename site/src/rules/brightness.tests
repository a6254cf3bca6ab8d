import random
import ./cutting
import ./levels
import ./mirror
import ./polygon { rectangle }
import ./sun { Time }

const full_sill = cutting.puzzle_of(levels.all[10].drawings).shards

fn patch(left: F64, bottom: F64, right: F64, top: F64) -> Patch {
  Patch.unblocked(rectangle(left, bottom, right, top))
}

fn score(lit: [Patch], target: [Patch]) -> Int { match_percent(measure(lit), measure(target)) }

test "the spots fill the frame" {
  expect spot(0) == point(-59.5129, -47.4763) / 2.0
  expect spot(spot_count - 1) == point(59.4871, 47.5237) / 2.0
  expect measure([patch(-30.0, -24.0, 30.0, 24.0)]).all(level => level == 1)
}

test "brightness is 2 where two patches overlap" {
  lit = measure([patch(0.0, 0.0, 10.0, 10.0), patch(6.0, 5.0, 16.0, 15.0)])
  expect lit.count(it => it == 2) == 20 * 4 and lit.count(it => it == 1) == 160 * 4
}

test "missing light, spilled light and too much light all lower the match" {
  square = patch(0.0, 0.0, 10.0, 10.0)
  expect score([square], [square]) == 100 and score([], [square]) == 0
  expect score([patch(0.0, 0.0, 10.0, 7.0)], [square]) == 70
  expect score([patch(5.0, 0.0, 15.0, 10.0)], [square]) == 33
  expect score([square, square], [square]) == 50 and score([square], [square, square]) == 50
}

test "light outside the frame doesn't count" {
  square = patch(0.0, 0.0, 10.0, 10.0)
  expect score([square, patch(30.0, 0.0, 40.0, 10.0)], [square]) == 100
}

test "a spot is in as many layers as there are patches on it" (seed: u32) {
  var rng = random.new(seed)
  patches = List.filled_by(5, _ => {
    (x, y) = (rng.float() * 10.0, rng.float() * 10.0)
    patch(x, y, x + 8.0, y + 8.0)
  })

  stack = layers(patches)
  for _ in 0..20 {
    here = point(rng.float(), rng.float()) * 18.0
    level = patches.count(it => it.covers(here))
    expect stack.size >= level
    for depth, layer in stack { expect layer.any(it => it.contains(here)) == (depth < level) }
  }
}

test "a contour hides where two patches meet, and shows where they overlap" {
  expect contour([patch(0.0, 0.0, 4.0, 4.0), patch(4.0, 0.0, 8.0, 4.0)], 1.0).size == 24
  expect contour([patch(0.0, 0.0, 4.0, 4.0), patch(1.0, 1.0, 2.0, 2.0)], 1.0).size == 20
}

// Whether each spot that's tried is in just as many layers, from the first, as it's scored for.
fn is_drawn_as_scored(patches: [Patch], stride: Int) -> Bool {
  stack = layers(patches)
  for i, level in measure(patches) {
    if level > stack.size { return false }
    if i % stride != 0 { continue }
    for depth, layer in stack {
      if layer.any(it => it.contains(spot(i))) != (depth < level) { return false }
    }
  }

  true
}

// The light of a full sill, with every shard aimed at about the same spot.
fn pile(middle: Point, time: Time, seed: u32) -> List<Patch> {
  var rng = random.new(seed)
  settings = full_sill.map(shard => {
    target = middle + point(rng.float(), rng.float()) * 4.0
    mirror.aim(shard.pivot, sun.ray(time), target, rng.below(360))
  })

  light.thrown(light.cast(full_sill, settings, time))
}

test "every target is drawn as it's scored, at every spot" {
  puzzle = cutting.puzzle_of(levels.all[each(0..levels.all.size)].drawings)
  for picture in puzzle.pictures {
    parts = light.thrown(puzzle.parts_of(picture))
    expect measure(parts) == picture.target and is_drawn_as_scored(parts, 1)
  }
}

test "piles of light are drawn as they're scored, eight deep and cut to pieces" {
  piles = [-20.0, -8.0, 14.0].map(height => pile(point(0.0, height), sun.noon, 1))
  expect piles.any(patches => measure(patches).has(8))
  expect piles.any(patches => patches.any(it => it.pieces.size > 1))
  expect piles.all(patches => is_drawn_as_scored(patches, 1))
}

test "a pile anywhere in the frame is drawn as it's scored" (x: i8, y: i8, time: Time, seed: u32) {
  set_time_limit(120s)
  expect is_drawn_as_scored(pile(point(F64(x), F64(y)) / 5.0, time, seed), 23)
}
