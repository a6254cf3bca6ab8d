import ./tracer

test "at noon the sun is due south, 55 degrees up" {
  expect ray(noon).x == 0.0
  expect (-ray(noon).y).asin().to_degrees().is_near(55.0, 1e-9)
}

// These were worked out apart from the page, by a navigator's formulas. A bearing is clockwise from
// the north.
test "the sun has the height and the bearing that an almanac would give" {
  (time, height, bearing) = each(
    (at(8, 0), 28.097, 104.804),
    (at(9, 30), 42.474, 125.629),
    (at(11, 0), 52.695, 155.13),
    (at(14, 15), 44.571, 230.177),
    (at(16, 0), 28.097, 255.196),
  )
  (east, up, north) = (-ray(time).x, -ray(time).y, ray(time).z)
  expect up.asin().to_degrees().is_near(height, 1e-3)
  expect (180.0 - east.atan2(-north).to_degrees()).is_near(bearing, 1e-3)
}

test "at every second, the sun is where the turning sky has carried it" {
  for time in morning..=evening {
    expect (ray(time) + tracer.way_to_sun(time)).length() < 1e-12
  }
}

test "all day, sunlight comes down through the window and swings to the right" {
  for time in morning..evening {
    light = ray(time)
    expect light.length().is_near(1.0, 1e-14) and light.y < 0.0 and light.z < 0.0
    expect ray(time + 1).x > light.x
  }
}

expect clock_text(at(9, 5)) == "9:05" and clock_text(evening) == "16:00"

test "a running clock lingers near a stop, hurries far from one, and lands on it" {
  expect advance(noon, 0.1, [noon]) == noon + 30
  expect advance(at(14, 0), 0.1, [noon]) == at(14, 0) + 750
  expect advance(noon - 10, 0.1, [noon]) == noon and advance(evening, 0.1, [noon]) == morning
}

test as_read {
  at(13, 30), [at(11, 0), 48630] => 48630
  48659, [at(13, 30)]            => at(13, 30)
  48599, [at(13, 30)]            => 48599
  at(13, 31), [48659]            => at(13, 31)
}
