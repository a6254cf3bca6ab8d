// Where the sun is, on a spring day at 45 degrees north. The window faces south, so someone who
// looks in at the wall has the east on their right.
import ./space { Vector, heading, vector }

const latitude = 45.0
const declination = 10.0

pub const morning = 8 * 60
pub const noon = 12 * 60
pub const evening = 16 * 60

// A time of day, in minutes since midnight, while the sun is on the sill.
pub type Minute = Int where morning <= it <= evening

// The direction in which sunlight travels.
pub fn ray(minute: Minute) -> Vector {
  // The earth turns by a degree every four minutes.
  hour = heading(F64(minute - noon) / 4.0)
  (place, season) = (heading(latitude), heading(declination))
  west = season.x * hour.y
  up = place.y * season.y + place.x * season.x * hour.x
  south = place.y * season.x * hour.x - place.x * season.y
  vector(west, -up, -south)
}

pub fn clock_text(minute: Minute) -> Text { "{minute / 60}:{(minute % 60).zero_pad(2)}" }
