import random
import ./cutting
import ./levels
import ./polygon { rectangle }
import ./space { point, vector }
import ./tracer

fn square_at(x: F64, y: F64, z: F64) -> Shard {
  Shard { pivot: vector(x, y, z), outline: rectangle(-5.0, -5.0, 5.0, 5.0) }
}

fn lit_area(patch: Patch?) -> F64 { (patch?.pieces else []).map(it => it.area()).sum() }

// A level square of 100 throws a patch that's taller by the tangent of the sun's height.
const area_at_noon = 142.8148

test "a level square throws a stretched patch at noon, and a skewed one later" {
  shards = [square_at(0.0, -60.0, 80.0)]
  expect lit_area(cast(shards, [Setting {}], sun.noon)[0]).is_near(area_at_noon, 1e-3)
  later = cast(shards, [Setting {}], sun.at(14, 0))[0] else panic("no patch")
  expect later.whole.edges().all(edge => (edge.to.x - edge.from.x).abs() > 5.0)
}

test "a shard in the way of half the sunlight, or half the beam, halves the patch" {
  side = each(-1.0, 1.0)
  step = space.heading(55.0) * 20.0
  shards = [square_at(0.0, -60.0, 80.0), square_at(5.0, step.y - 60.0, 80.0 + side * step.x)]
  [lower, upper] = cast(shards, [Setting {}, Setting {}], sun.noon) else panic("not two patches")
  expect lower?.blocker == 1 and lit_area(lower).is_near(area_at_noon / 2.0, 1e-3)
  expect upper?.is_blocked() == false and lit_area(upper).is_near(area_at_noon, 1e-3)
}

test "each patch is lit just where single rays say, on a crowded sill" (seed: u32, time: Time) {
  var rng = random.new(seed)
  outline = Polygon([point(-9.0, -4.0), point(8.0, -6.0), point(5.0, 7.0), point(-2.0, 5.0)])
  shards = List.filled_by(4, _ => {
    Shard { pivot: vector(rng.float(), rng.float() - 3.0, rng.float() + 4.0) * 20.0, outline }
  })

  settings = shards.map(shard => {
    target = point(rng.float() - 0.5, rng.float() - 0.5) * 80.0
    mirror.aim(shard.pivot, sun.ray(time), target, rng.below(360))
  })

  for i, found in cast(shards, settings, time) {
    patch = found else panic("an aimed shard threw nothing")
    for _ in 0..12 {
      spot = patch.whole.center() + point(rng.float() - 0.5, rng.float() - 0.5) * 20.0
      is_lit = tracer.is_lit_by(i, shards, settings, time, spot)
      expect patch.covers(spot) == is_lit
      expect patch.is_blocked() or patch.whole.contains(spot) == is_lit
    }
  }
}

test "any settings can be cast at any hour" (first: Setting, second: Setting, time: Time) {
  shards = [square_at(0.0, -60.0, 80.0), square_at(4.0, -55.0, 66.0)]
  for found in cast(shards, [first, second], time) {
    patch = found else continue
    expect lit_area(found) <= patch.whole.area() * 1.0001
  }
}

// Tries a spot in each piece of each patch, and spots on both sides of each corner of its outline.
fn agrees_with_rays(shards: [Shard], settings: [Setting], time: Time) -> Bool {
  for i, found in cast(shards, settings, time) {
    patch = found else continue
    var spots = patch.pieces.map(piece => piece.center())
    for corner in patch.whole.corners {
      for share in [0.31, 0.67, 0.99, 1.01] { spots.push(patch.whole.center().mix(corner, share)) }
    }

    for spot in spots {
      if patch.covers(spot) != tracer.is_lit_by(i, shards, settings, time, spot) { return false }
    }
  }

  true
}

test "rays agree on a level's sill, with some shards aimed and some turned anyhow" (
  seed: u32,
  time: Time,
) {
  set_time_limit(120s)
  var rng = random.new(seed)
  shards = cutting.puzzle_of(levels.all[rng.below(levels.all.size)].drawings).shards
  settings = shards.map(shard => {
    target = point(rng.float() - 0.5, rng.float() - 0.5) * 60.0
    aimed = mirror.aim(shard.pivot, sun.ray(time), target, rng.below(360))
    askew = aimed.nudged(tilt: rng.below(16_000) - 8000, lean: rng.below(16_000) - 8000)
    if rng.below(3) == 0 { askew } else { aimed }
  })

  expect agrees_with_rays(shards, settings, time)
}

test "a shard that's edge on to the sun throws no patch and no shadow" {
  shards = [square_at(0.0, -60.0, 80.0), square_at(1.0, -44.0, 92.0)]
  settings = [Setting {}, Setting { tilt: -5500 }.nudged(lean: each(0, -3130, 5510), spin: 269)]
  [lower, upper] = cast(shards, settings, sun.noon) else panic("not two patches")
  expect lower?.is_blocked() == false and upper is none
  expect agrees_with_rays(shards, settings, sun.noon)
}
