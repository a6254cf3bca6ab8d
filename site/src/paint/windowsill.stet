// The sunlit sill, the shards that stand on it, and their beams. These are drawn in pixels.
import browser
import math
import ./strokes { Pen, block, fill, line, outline, rgb, stroke }
import ../camera { Camera }
import ../layout { foot_of, glass_of }
import ../rules/light { Mirror, Patch }
import ../rules/polygon { Polygon }
import ../rules/sill
import ../rules/space { Point, Vector, point, vector }

pub fn draw_sill(pen: Pen, camera: Camera) {
  top = camera.from_sill(vector(0.0, sill.top, sill.inner_edge)).y
  depth = camera.height - top
  boards = pen.create_linear_gradient(0, top, 0, camera.height)
  boards.add_color_stop(0, "#64432a")
  boards.add_color_stop(0.12, "#996a3e")
  boards.add_color_stop(1, "#c8975c")
  pen.fill_style = boards
  pen.fill_rect(0, top, camera.width, depth)
  block(pen, 0.0, top, camera.width, 1.5, "#dcb47a")
  for i in 0..14 {
    y = top + depth * (F64(i) + 0.8) / 14.0
    sway = depth * 0.05 * (F64(i) * 2.4).sin()
    pen.begin_path()
    pen.move_to(0, y)
    pen.bezier_curve_to(camera.width * 0.3, y + sway, camera.width * 0.6, y - sway, camera.width, y)
    stroke(pen, "rgb(70 38 14 / 0.13)", 0.6 + F64(i % 3) * 0.6)
  }

  ends = pen.create_linear_gradient(0, 0, camera.width, 0)
  for (at, shade) in [(0.0, 0.55), (0.2, 0.0), (0.8, 0.0), (1.0, 0.55)] {
    ends.add_color_stop(at, "rgb(30 18 24 / {shade})")
  }

  pen.fill_style = ends
  pen.fill_rect(0, top, camera.width, depth)
}

// Each shard and its stand throw a shadow on the sill, which swings round with the sun.
pub fn draw_shadows(pen: Pen, camera: Camera, mirrors: [Mirror], sunlight: Vector) {
  pen.save()
  pen.begin_path()
  pen.rect(
    0,
    camera.from_sill(vector(0.0, sill.top, sill.inner_edge)).y,
    camera.width,
    camera.height,
  )
  pen.clip()
  shade = "rgb(64 36 30 / 0.3)"
  shadows =
    mirrors.map(it => Polygon(it.corners().map(corner => shadow_of(camera, corner, sunlight))))
  fill(pen, shadows, shade)
  for mirror in mirrors {
    tip = shadow_of(camera, mirror.face.pivot, sunlight)
    line(pen, foot_of(camera, mirror), tip, "rgb(64 36 30 / 0.15)", camera.sill_scale * 0.9)
  }

  pen.restore()
}

fn shadow_of(camera: Camera, place: Vector, sunlight: Vector) -> Point {
  camera.from_sill(place + sunlight * ((sill.top - place.y) / sunlight.y))
}

pub fn draw_stand(pen: Pen, camera: Camera, mirror: Mirror) {
  (foot, size) = (foot_of(camera, mirror), camera.sill_scale)
  pen.begin_path()
  pen.ellipse(foot.x, foot.y, size * 3.2, size * 1.9, 0, 0, math.tau)
  pen.fill_style = "#4a3426"
  pen.fill()
  line(pen, foot, camera.from_sill(mirror.face.pivot), "#2e211b", size * 0.9)
}

// The glass shows the sky, with a streak of glare that turns as the shard does.
pub fn draw_glass(pen: Pen, camera: Camera, mirror: Mirror, is_selected: Bool) {
  glass = glass_of(camera, mirror)
  thickness = point(0.0, camera.sill_scale * 0.7)
  fill(pen, [Polygon(glass.corners.map(it => it + thickness))], "#28484e")

  shift = mirror.face.normal.x * 8.0
  from = camera.from_sill(mirror.face.place(point(shift - 12.0, -9.0)))
  to = camera.from_sill(mirror.face.place(point(shift + 12.0, 9.0)))
  sky = pen.create_linear_gradient(from.x, from.y, to.x, to.y)
  for (at, color) in [
    (0.0, "#5f9bd0"), (0.4, "#b4d9f2"), (0.5, "#ffffff"), (0.56, "#c4e2f5"), (1.0, "#79aedb"),
  ] {
    sky.add_color_stop(at, color)
  }

  outline(pen, [glass])
  pen.fill_style = sky
  pen.fill()
  pen.line_join = :round
  if is_selected { stroke(pen, "#fff3c4", 3.0) } else { stroke(pen, "rgb(235 252 255 / 0.8)", 1.0) }
}

// The haze between a shard and its patch, which thins out toward the wall.
pub fn draw_beam(pen: Pen, camera: Camera, mirror: Mirror, patch: Patch, strength: F64) {
  near = glass_of(camera, mirror)
  far = Polygon(patch.whole.corners.map(corner => camera.from_wall(corner)))
  (from, to) = (camera.from_sill(mirror.face.pivot), camera.from_wall(patch.whole.center()))
  if not to.is_finite() { return }
  haze = pen.create_linear_gradient(from.x, from.y, to.x, to.y)
  haze.add_color_stop(0, rgb(255.0, 214.0, 140.0).css(opacity: 0.3 * strength))
  haze.add_color_stop(0.6, rgb(255.0, 200.0, 120.0).css(opacity: 0.06 * strength))
  haze.add_color_stop(1, rgb(255.0, 200.0, 120.0).css(opacity: 0.01 * strength))
  outline(pen, [polygon.hull(near.corners + far.corners)])
  pen.fill_style = haze
  pen.fill()
}
