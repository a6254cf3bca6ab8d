// Where the sun is, on a spring day at 45 degrees north. The window faces south, so someone who
// looks in at the wall has the east on their right.
import ./space { Vector, heading, vector }

const latitude = 45.0
const declination = 10.0

pub fn at(hour: Int, minute: Int) -> Int { (hour * 60 + minute) * 60 }

pub const morning = at(8, 0)
pub const noon = at(12, 0)
pub const evening = at(16, 0)

// A time of day, in seconds since midnight, while the sun is on the sill.
pub type Time = Int where morning <= it <= evening

// The direction in which sunlight travels.
pub fn ray(time: Time) -> Vector {
  // The earth turns by a degree every 240 seconds.
  hour = heading(F64(time - noon) / 240.0)
  (place, season) = (heading(latitude), heading(declination))
  west = season.x * hour.y
  up = place.y * season.y + place.x * season.x * hour.x
  south = place.y * season.x * hour.x - place.x * season.y
  vector(west, -up, -south)
}

pub fn clock_text(time: Time) -> Text { "{time / 3600}:{(time / 60 % 60).zero_pad(2)}" }
