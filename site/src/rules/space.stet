// The room is measured in centimeters. The origin is the middle of the picture frame on the wall,
// with x to the right, y upward, and z out of the wall toward the window.
import vectors

// A place on a flat surface, such as the wall or the face of a mirror.
pub type Point = vectors.Vec2<F64>

// A place or a direction in the room.
pub type Vector = vectors.Vec3<F64>

pub fn point(x: F64, y: F64) -> Point { vectors.vec2(x, y) }

pub fn vector(x: F64, y: F64, z: F64) -> Vector { vectors.vec3(x, y, z) }

// The point at a distance of 1 from the origin, counterclockwise from the x axis.
pub fn heading(degrees: F64) -> Point {
  point(degrees.to_radians().cos(), degrees.to_radians().sin())
}

pub fn degrees_of(offset: Point) -> F64 { offset.y.atan2(offset.x).to_degrees() }
