test "at noon the sun is due south, 55 degrees up" {
  expect ray(noon).x == 0.0
  expect (-ray(noon).y).asin().to_degrees().is_near(55.0, 1e-9)
}

test "all day, sunlight comes down through the window and swings to the right" {
  for time in morning..evening {
    light = ray(time)
    expect light.length().is_near(1.0, 1e-14) and light.y < 0.0 and light.z < 0.0
    expect ray(time + 1).x > light.x
  }
}

expect clock_text(at(9, 5)) == "9:05" and clock_text(evening) == "16:00"

test "a running clock lingers near a stop, hurries far from one, and lands on it" {
  expect advance(noon, 0.1, [noon]) == noon + 30
  expect advance(at(14, 0), 0.1, [noon]) == at(14, 0) + 750
  expect advance(noon - 10, 0.1, [noon]) == noon and advance(evening, 0.1, [noon]) == morning
}
