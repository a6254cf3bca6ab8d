// What's drawn over the room to help the player. These are in pixels.
import browser
import math { pi }
import random
import ./strokes { Pen, discs, fill, outline, stroke }
import ../camera { Camera }
import ../layout { Ring, knob_radius, number_radius }
import ../rules/polygon { Polygon }
import ../rules/space { Point, heading, point }

const ink = "#2a1c14"
const cream = "#fff3c4"

fn outline_on_wall(pen: Pen, camera: Camera, shape: Polygon) {
  outline(pen, [Polygon(shape.corners.map(corner => camera.from_wall(corner)))])
}

pub fn draw_selection(pen: Pen, camera: Camera, patch: Polygon, ring: Ring) {
  outline_on_wall(pen, camera, patch)
  stroke(pen, cream, 1.5)
  outline_on_wall(pen, camera, ring.outline)
  stroke(pen, "rgb(30 20 20 / 0.3)", 3.5)
  stroke(pen, "rgb(255 243 196 / 0.7)", 1.5)
}

pub fn draw_knob(pen: Pen, knob: Point) {
  discs(pen, [knob], knob_radius, "rgb(30 20 20 / 0.5)")
  discs(pen, [knob], 12.0, cream)

  // The knob has a curved arrow on it.
  pen.begin_path()
  pen.arc(knob.x, knob.y, 5.5, 0.1 * pi, 1.6 * pi)
  stroke(pen, ink, 1.8)
  fill(
    pen,
    [Polygon([point(1.5, -9.0), point(6.5, -3.5), point(-0.5, -1.8)].map(it => it + knob))],
    ink,
  )
}

pub fn draw_hint(pen: Pen, camera: Camera, place: Polygon) {
  outline_on_wall(pen, camera, place)
  stroke(pen, "rgb(10 20 30 / 0.6)", 5.0)
  stroke(pen, "rgb(110 230 255)", 3.0)
}

pub fn draw_number(pen: Pen, at: Point, number: Int, is_home: Bool) {
  discs(pen, [at], number_radius, ink)
  if is_home { discs(pen, [at], 8.0, "#ffd470") }
  pen.font = "600 11px system-ui, sans-serif"
  pen.text_align = :center
  pen.fill_style = if is_home { ink } else { cream }
  pen.fill_text("{number}", at.x, at.y + 4.0)
}

// An outline that swells out from a patch and fades.
pub fn draw_glint(pen: Pen, camera: Camera, patch: Polygon, share: F64) {
  center = patch.center()
  outline_on_wall(pen, camera, Polygon(patch.corners.map(it => center.mix(it, 1.0 + share * 0.2))))
  stroke(pen, "rgb(255 250 225 / {(1.0 - share).to_fixed(3)})", 1.0 + 4.0 * (1.0 - share))
}

// Specks of dust that drift out from the picture. The seed is fixed, so each keeps to its path.
pub fn draw_shower(pen: Pen, camera: Camera, share: F64) {
  var rng = random.new(1)
  for _ in 0..140 {
    way = heading(rng.float() * 360.0)
    spot = way * (6.0 + rng.float() * 14.0 + share * rng.float() * 34.0)
      - point(0.0, share * share * 6.0)
    twinkle = 0.65 + 0.35 * (share * 25.0 + rng.float() * 6.0).sin()
    opacity = min(share * 8.0, 1.0) * (1.0 - share * share) * twinkle
    radius = (0.1 + rng.float() * 0.28) * camera.wall_scale
    discs(pen, [camera.from_wall(spot)], radius, "rgb(255 240 190 / {opacity.to_fixed(3)})")
  }
}
