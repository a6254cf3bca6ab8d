test "each patch more is brighter, in the light and in the target, up to a full sill" {
  for level in 0..8 {
    expect light_color(level + 1).blue > light_color(level).blue + 5.0
    expect light_color(level + 1).green > light_color(level).green
    expect target_color(level + 1).blue > target_color(level).blue + 5.0
  }

  expect light_color(0) == unlit and target_color(0) == unlit
}
