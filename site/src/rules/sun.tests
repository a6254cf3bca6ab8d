test "at noon the sun is due south, 55 degrees up" {
  expect ray(noon).x == 0.0
  expect (-ray(noon).y).asin().to_degrees().is_near(55.0, 1e-9)
}

test "all day, sunlight comes down through the window and swings to the right" {
  for time in morning..evening {
    light = ray(time)
    expect light.length().is_near(1.0, 1e-14) and light.y < 0.0 and light.z < 0.0
    expect ray(time + 1).x > light.x
  }
}

expect clock_text(at(9, 5)) == "9:05" and clock_text(evening) == "16:00"
