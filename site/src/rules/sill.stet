// The windowsill, and where the shards' stands are on it.
import ./space { Vector, vector }

pub const half_width = 90.0
pub const top = -68.0
pub const inner_edge = 56.0
pub const outer_edge = 112.0

// Up to four shards stand in a line. More are staggered, with the inner row a little higher.
pub fn pivot(seat: Int, count: Int) -> Vector {
  spacing = min(40.0, 142.0 / F64(max(count - 1, 1)))
  x = (F64(seat) - F64(count - 1) / 2.0) * spacing
  if count <= 4 { return vector(x, -58.0, 85.0) }
  if seat % 2 == 0 { vector(x, -60.0, 98.0) } else { vector(x, -57.0, 72.0) }
}
