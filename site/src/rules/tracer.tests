// A slow, plain model of the room for the tests. It follows one ray at a time, backward from the
// wall to the sun, and shares no sun, optics or clipping with the page.
import ./mirror { Setting, Shard }
import ./space { Point, Vector, point, vector }
import ./sun { Time }

fn rotate(v: Vector, axis: Vector, degrees: F64) -> Vector {
  (cos, sin) = (degrees.to_radians().cos(), degrees.to_radians().sin())
  v * cos + axis.cross(v) * sin + axis * (axis.dot(v) * (1.0 - cos))
}

// The sun is due south at noon, 55 degrees up. The sky turns from east to west about the pole star,
// which is 45 degrees up in the north, once in a day.
pub fn way_to_sun(time: Time) -> Vector {
  (east, south) = (vector(1.0, 0.0, 0.0), vector(0.0, 0.0, 1.0))
  (at_noon, pole) = (rotate(south, -east, 55.0), rotate(-south, east, 45.0))
  rotate(at_noon, -pole, (F64(time) / 86_400.0 - 0.5) * 360.0)
}

// A level shard is spun, then leaned, and then tilted.
fn turn(v: Vector, setting: Setting) -> Vector {
  spun = rotate(v, vector(0.0, 1.0, 0.0), F64(setting.spin))
  leaned = rotate(spun, vector(0.0, 0.0, -1.0), F64(setting.lean) / 100.0)
  rotate(leaned, vector(1.0, 0.0, 0.0), F64(setting.tilt) / 100.0)
}

// Where a ray that leaves `from` strikes a shard.
fn strike(shard: Shard, setting: Setting, from: Vector, direction: Vector) -> Vector? {
  normal = turn(vector(0.0, 1.0, 0.0), setting)

  // A ray that runs along the glass never meets it.
  if direction.dot(normal).abs() < 1e-12 { return none }
  distance = (shard.pivot - from).dot(normal) / direction.dot(normal)
  if not (distance > 0.0) { return none }
  hit = from + direction * distance
  corners = shard.outline.corners.map(it => shard.pivot + turn(vector(it.x, 0.0, -it.y), setting))
  for i, corner in corners {
    next = corners[(i + 1) % corners.size]
    if (next - corner).cross(hit - corner).dot(normal) < 0.0 { return none }
  }

  hit
}

pub fn is_lit_by(
  index: Int,
  shards: [Shard],
  settings: [Setting],
  time: Time,
  spot: Point,
) -> Bool {
  to_sun = way_to_sun(time)
  normal = turn(vector(0.0, 1.0, 0.0), settings[index])
  if to_sun.dot(normal) <= 0.0 { return false }

  // The beam is the way to the sun, swung half a turn about the normal.
  beam = rotate(to_sun, normal, 180.0)
  hit = strike(shards[index], settings[index], vector(spot.x, spot.y, 0.0), -beam) else return false
  for i, other in shards {
    if i == index { continue }
    if [to_sun, beam].any(way => strike(other, settings[i], hit, way) is not none) { return false }
  }

  true
}

pub fn brightness_at(shards: [Shard], settings: [Setting], time: Time, spot: Point) -> Int {
  List.filled_by(shards.size, i => i).count(i => is_lit_by(i, shards, settings, time, spot))
}
