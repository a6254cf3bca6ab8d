import ./sun { Time }

const pivot = vector(20.0, -60.0, 80.0)

fn is_close(a: Vector, b: Vector) -> Bool { (a - b).length() < 1e-9 }

test "a level mirror throws a ray from 45 degrees up as high as the wall is far" {
  face = Face(pivot, Setting {})
  beam = face.beam(vector(0.0, -1.0, -1.0).normalize_or_zero()) else panic("no beam")
  expect (land(pivot, beam) - point(20.0, 20.0)).length() < 1e-9
}

test "tipping a mirror by 5 degrees swings its beam by 10" {
  beam = Face(pivot, Setting { tilt: -500 }).beam(sun.ray(sun.noon)) else panic("no beam")
  expect beam.y.asin().to_degrees().is_near(45.0, 1e-9)
}

test "there's no beam from the back of the glass, or toward the window" {
  expect Face(pivot, Setting { lean: -max_slope, tilt: -max_slope }).beam(sun.ray(sun.morning))
    is none
  expect Face(pivot, Setting { tilt: 3000 }).beam(sun.ray(sun.noon)) is none
}

test "a mirror never bends, and spinning it doesn't change where it faces" (setting: Setting) {
  face = Face(pivot, setting)
  expect face.across.length().is_near(1.0, 1e-12) and face.along.length().is_near(1.0, 1e-12)
  expect is_close(face.across.cross(face.along), face.normal) and is_direction(face.normal)
  expect face.normal == Face(pivot, setting.nudged(spin: 77)).normal
}

test "aiming at a spot puts the light there" (time: Time, x: i8, y: i8) {
  spot = point(F64(x) / 3.0, F64(y) / 5.0)
  setting = aim(pivot, sun.ray(time), spot, 12)
  beam = Face(pivot, setting).beam(sun.ray(time)) else panic("no beam")
  expect (land(pivot, beam) - spot).length() < 0.05 and setting.spin == 12
}

test "a stand leans far enough to throw the late sun back to the left" {
  (sunlight, spot) = (sun.ray(sun.at(15, 34)), point(-36.0, -9.2))
  beam = Face(pivot, aim(pivot, sunlight, spot, 0)).beam(sunlight) else panic("no beam")
  expect (land(pivot, beam) - spot).length() < 0.05
}

test "a nudge stops at the end of a slope, and goes round on a spin" {
  setting = Setting { tilt: 6990, lean: -6990, spin: 2 }
  expect setting.nudged(tilt: 20, lean: -20, spin: -5)
    == Setting { tilt: 7000, lean: -7000, spin: 357 }
}
