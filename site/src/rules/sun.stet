// Where the sun is, on a spring day at 45 degrees north. The window faces south, so someone who
// looks in at the wall has the east on their right.
import ./space { Vector, heading, vector }

const latitude = 45.0
const declination = 10.0

pub fn at(hour: Int, minute: Int) -> Int { (hour * 60 + minute) * 60 }

pub const morning = at(8, 0)
pub const noon = at(12, 0)
pub const evening = at(16, 0)

// A time of day, in seconds since midnight, while the sun is on the sill.
pub type Time = Int where morning <= it <= evening

// The direction in which sunlight travels.
pub fn ray(time: Time) -> Vector {
  // The earth turns by a degree every 240 seconds.
  hour = heading(F64(time - noon) / 240.0)
  (place, season) = (heading(latitude), heading(declination))
  west = season.x * hour.y
  up = place.y * season.y + place.x * season.x * hour.x
  south = place.y * season.x * hour.x - place.x * season.y
  vector(west, -up, -south)
}

pub fn clock_text(time: Time) -> Text { "{time / 3600}:{(time / 60 % 60).zero_pad(2)}" }

// The clock shows no seconds, so a time that reads the same as one of `hours` is taken for it.
pub fn as_read(time: Time, hours: [Time]) -> Time {
  claim clock_text(result) == clock_text(time)
  claim if any hour in hours { clock_text(hour) == clock_text(time) } {
    hours.has(result)
  } else {
    result == time
  }

  hours.first_where(hour => clock_text(hour) == clock_text(time)) else time
}

// How far `time` is from the nearest of `stops`, in seconds.
fn distance_to(stops: [Time], time: Time) -> Int {
  stops.map(stop => (stop - time).abs()).min() else 0
}

// Where a running clock is after some real seconds. It lingers near each stop and never skips one,
// and after the evening it starts the day again.
pub fn advance(time: Time, seconds: F64, stops: [Time]) -> Time {
  claim result > time or (time == evening and result == morning)
  claim every stop in stops { not (time < stop < result) }

  if time == evening { return morning }
  step = (F64(300 + distance_to(stops, time)) * seconds).to_int_clamped(1, 3600)
  var next = min(time + step, evening)
  for stop in stops {
    if time < stop < next { next = stop }
  }

  next
}
