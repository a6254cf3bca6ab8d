// Where a shard's glass, stand, ring and number are. The painter draws them there, and a press
// finds them there.
import ./camera { Camera }
import ./rules/light { Mirror }
import ./rules/mirror
import ./rules/polygon { Polygon }
import ./rules/sill
import ./rules/space { Point, heading, point, vector }
import ./rules/sun { Time }

const ring_radius = 12.0

// These are in pixels, and are the sizes that are drawn.
pub const knob_radius = 13.5
pub const number_radius = 9.0

// The handle for spinning a shard. It's the patch that a circle on the glass would throw, so it
// shows how the light is being stretched and skewed.
pub data Ring { outline: Polygon, center: Point, knob: Point }

pub fn ring_of(glass: Mirror, time: Time) -> Ring? {
  face = glass.face
  beam = try face.beam(sun.ray(time))
  circle = Polygon(List.filled_by(72, i => heading(F64(i) * 5.0) * ring_radius))
  Ring {
    outline: light.throw(face, circle, beam),
    center: mirror.land(face.pivot, beam),
    knob: mirror.land(face.place(point(ring_radius, 0.0)), beam),
  }
}

// A number is put on a whole pixel, so that it looks the same wherever it is.
pub fn middle_of_number(near: Point) -> Point { point(near.x.round(), near.y.round()) }

// Where a mirror's glass is on the canvas.
pub fn glass_of(camera: Camera, glass: Mirror) -> Polygon {
  Polygon(glass.corners().map(corner => camera.from_sill(corner)))
}

pub fn foot_of(camera: Camera, glass: Mirror) -> Point {
  camera.from_sill(vector(glass.face.pivot.x, sill.top, glass.face.pivot.z))
}

// Where a shard's number goes, just in front of its stand. On a small sill it's nearer, so that it
// isn't cut off.
pub fn sill_number_of(camera: Camera, glass: Mirror) -> Point {
  foot = foot_of(camera, glass)
  point(foot.x, min(foot.y + camera.sill_scale * 3.6, (camera.height - number_radius).floor()))
}
