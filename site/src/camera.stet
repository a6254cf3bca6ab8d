// Fits the room to a canvas of any size. The wall is seen square on, and the sill from above and at
// a smaller scale, so that the picture can be large and the shards still fit beneath it.
import ./rules/sill
import ./rules/space { Point, Vector, point }

// These are on the wall, in centimeters. At least this much of it always shows.
const wall_half_width = 47.0
const wall_top = 31.0
const wall_bottom = -46.0

// The desk meets the wall here.
pub const desk_level = -36.0

// How much the sill's depths and heights are foreshortened.
const depth_scale = 0.6
const height_scale = 0.7

const sill_depth: F64 = (sill.outer_edge - sill.inner_edge) * depth_scale

// Sizes are in CSS pixels, and scales in pixels to a centimeter.
pub data Camera { width: F64, height: F64, wall_scale: F64, sill_scale: F64, origin: Point }

pub fn Camera.new(width: F64, height: F64) -> Camera {
  sill_scale = min(width / (2.0 * sill.half_width), height * 0.23 / sill_depth)
  above_sill = height - sill_depth * sill_scale
  wall_scale = min(width / (2.0 * wall_half_width), above_sill / (wall_top - wall_bottom))
  spare = above_sill - (wall_top - wall_bottom) * wall_scale
  origin = point(width / 2.0, wall_top * wall_scale + spare / 2.0)
  Camera { width, height, wall_scale, sill_scale, origin }
}

pub fn Camera.from_wall(self, spot: Point) -> Point {
  @origin + point(spot.x, -spot.y) * @wall_scale
}

pub fn Camera.to_wall(self, pixel: Point) -> Point {
  point(pixel.x - @origin.x, @origin.y - pixel.y) / @wall_scale
}

pub fn Camera.from_sill(self, place: Vector) -> Point {
  rise = (sill.outer_edge - place.z) * depth_scale + (place.y - sill.top) * height_scale
  point(@origin.x + place.x * @sill_scale, @height - rise * @sill_scale)
}

// The nearest spot of the wall that's in view, and above the desk.
pub fn Camera.keep_in_view(self, spot: Point) -> Point {
  corner = @to_wall(point(@width, 0.0)) - 2.0
  point(spot.x.clamp(-corner.x, corner.x), spot.y.clamp(desk_level + 4.0, corner.y))
}
