// One shard of mirror on its stand: how it can be turned, and where it sends a ray.
import json { Json }
import ./polygon { Polygon }
import ./space { Point, Vector, heading, point, vector }

pub const steps_per_degree = 100
pub const max_slope = 70 * steps_per_degree

// How far a stand is tipped from level, in hundredths of a degree.
pub type Slope = Int where -max_slope <= it <= max_slope

// A turn in the shard's own plane, in degrees. More of it turns the patch clockwise.
pub type Spin = Int where 0 <= it < 360

// Every Setting is one that the player can reach. More tilt raises the patch, and more lean sends
// it to the right.
pub data Setting { tilt: Slope = 0, lean: Slope = 0, spin: Spin = 0 }
pub Setting is Json

pub fn Setting.nudged(self, tilt: Int = 0, lean: Int = 0, spin: Int = 0) -> Setting {
  Setting {
    tilt: (@tilt + tilt).clamp(-max_slope, max_slope),
    lean: (@lean + lean).clamp(-max_slope, max_slope),
    spin: (@spin + spin).floor_mod(360),
  }
}

// The outline is measured on the glass, from the pivot.
pub data Shard { pivot: Vector, outline: Polygon }

pub fn Shard.radius(self) -> F64 { @outline.corners.map(it => it.length()).max() else 0.0 }

// The plane of a mirror. `across` and `along` are the axes of its outline.
pub data Face { pivot: Vector, across: Vector, along: Vector, normal: Vector }

pub fn Face.new(pivot: Vector, setting: Setting) -> Face {
  tilt = heading(F64(setting.tilt) / F64(steps_per_degree))
  lean = heading(F64(setting.lean) / F64(steps_per_degree))
  spin = heading(F64(setting.spin))
  normal = vector(lean.y, lean.x * tilt.x, lean.x * tilt.y)
  inward = vector(0.0, tilt.y, -tilt.x)
  sideways = inward.cross(normal)
  Face {
    pivot,
    across: sideways * spin.x + inward * spin.y,
    along: inward * spin.x - sideways * spin.y,
    normal,
  }
}

// Where a point of the glass is in the room.
pub fn Face.place(self, spot: Point) -> Vector { @pivot + @across * spot.x + @along * spot.y }

// How far a place is in front of the glass.
pub fn Face.height_of(self, place: Vector) -> F64 { (place - @pivot).dot(@normal) }

// The point of the glass that's in line with `place`, along `direction`.
pub fn Face.trace(self, place: Vector, direction: Vector) -> Point {
  offset = place - direction * (@height_of(place) / direction.dot(@normal)) - @pivot
  point(offset.dot(@across), offset.dot(@along))
}

// A ray that skims a surface more closely than this is taken to miss it.
const least_slant = 0.02

// The direction of the beam that the mirror throws. It's none if the sun is behind the glass, or if
// the beam heads away from the wall.
pub fn Face.beam(self, sunlight: Vector) -> Vector? {
  claim if result is some(beam) { is_reflection(sunlight, @normal, beam) }

  // No light comes through the back of the glass or goes out of the window, and none is lost.
  claim if result is some(beam) { sunlight.dot(@normal) < 0.0 and beam.z < 0.0 }
  claim if result is none {
    sunlight.dot(@normal) > -0.02 or reflect(sunlight, @normal).z > -0.02
  }

  if sunlight.dot(@normal) > -least_slant { return none }
  beam = reflect(sunlight, @normal)
  if beam.z > -least_slant { none } else { beam }
}

fn is_direction(v: Vector) -> Bool {
  v.x.abs() <= 1.001
    and v.y.abs() <= 1.001
    and v.z.abs() <= 1.001
    and (v.dot(v) - 1.0).abs() <= 1e-13
}

// The law of reflection, to within rounding.
pub spec fn is_reflection(ray: Vector, normal: Vector, beam: Vector) -> Bool {
  // The beam leaves at the angle at which the ray came.
  is_as_steep = (beam.dot(normal) + ray.dot(normal)).abs() <= 1e-11

  // It turns only along the normal, so it stays in their plane and carries on across the glass.
  is_in_plane = (beam - ray).cross(normal).max_abs_component() <= 1e-11

  // It's still a direction, no longer and no shorter.
  is_as_steep and is_in_plane and (beam.dot(beam) - 1.0).abs() <= 1e-11
}

fn reflect(ray: Vector, normal: Vector) -> Vector {
  require is_direction(ray), is_direction(normal)
  claim is_reflection(ray, normal, result)

  ray - normal * (2.0 * ray.dot(normal))
}

// Whether the way from a place to a spot on the wall is parallel to the beam, to within rounding.
pub spec fn is_in_line(place: Vector, beam: Vector, spot: Point) -> Bool {
  ((spot.x - place.x) * beam.z + place.z * beam.x).abs() <= 1e-8
    and ((spot.y - place.y) * beam.z + place.z * beam.y).abs() <= 1e-8
}

// Where a beam that leaves `place` meets the wall.
pub fn land(place: Vector, beam: Vector) -> Point {
  require place.x.abs() <= 1000.0, place.y.abs() <= 1000.0, place.z.abs() <= 1000.0
  require beam.x.abs() <= 2.0, beam.y.abs() <= 2.0, -2.0 <= beam.z <= -least_slant
  claim is_in_line(place, beam, result)

  distance = -place.z / beam.z
  point(place.x + beam.x * distance, place.y + beam.y * distance)
}

// The setting that sends the light from the pivot nearest to `spot` on the wall.
pub fn aim(pivot: Vector, sunlight: Vector, spot: Point, spin: Spin) -> Setting {
  beam = (vector(spot.x, spot.y, 0.0) - pivot).normalize_or_zero()

  // A mirror has to face halfway between the sun and the spot.
  normal = (beam - sunlight).normalize_or_zero()
  Setting { tilt: slope(normal.z.atan2(normal.y)), lean: slope(normal.x.asin()), spin }
}

fn slope(radians: F64) -> Slope {
  (radians.to_degrees() * F64(steps_per_degree)).round().to_int_clamped(-max_slope, max_slope)
}
