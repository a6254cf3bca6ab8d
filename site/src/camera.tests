import ./layout
import ./rules/brightness
import ./rules/levels
import ./rules/space { vector }

test "the frame and the whole sill are in view on any screen, one above the other" (w: u8, h: u8) {
  camera = Camera(200.0 + F64(w) * 12.0, 200.0 + F64(h) * 8.0)
  sill_corner = camera.from_sill(vector(-sill.half_width, sill.top, sill.inner_edge))
  expect sill_corner.x > -1e-9
  for corner in brightness.frame().corners {
    pixel = camera.from_wall(corner)
    expect 0.0 < pixel.x < camera.width and 0.0 < pixel.y < sill_corner.y
    expect (camera.to_wall(pixel) - corner).length() < 1e-9
    expect camera.keep_in_view(corner) == corner
  }
}

test "Kite's patch and knob start on the canvas, whatever its shape" (w: u8, h: u8) {
  camera = Camera(200.0 + F64(w) * 12.0, 200.0 + F64(h) * 8.0)
  (kite, time) = (levels.all[0].game(), levels.all[0].drawings[0].time)
  patch = kite.patches(time)[0] else panic("the shard throws nothing")
  ring = layout.ring_of(kite.mirrors()[0], time) else panic("there's no ring")
  for (spot, margin) in patch.whole.corners.map(it => (it, 1.0)) + [(ring.knob, 14.0)] {
    pixel = camera.from_wall(spot)
    expect margin < pixel.x < camera.width - margin
    expect margin < pixel.y and spot.y > desk_level
  }
}
