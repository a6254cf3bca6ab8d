// The desk and what's on it, in the wall's centimeters. It all brightens as the picture is made.
import browser
import math { pi }
import ./strokes { Color, Pen, block, discs, fill, line, rgb, stroke }
import ../camera { desk_level }
import ../rules/polygon { Polygon }
import ../rules/space { heading, point }
import ../rules/sun { Time }

const front_edge: F64 = desk_level - 6.0

// How something of this color looks in the room's light.
fn lit(color: Color, warmth: F64) -> Text {
  (color * 0.2 + rgb(10.0, 12.0, 26.0)).mix(color * 0.85, warmth).css()
}

pub fn draw_desk(pen: Pen, warmth: F64) {
  block(pen, -400.0, front_edge - 400.0, 800.0, 406.0, "rgb(8 8 14 / 0.55)")
  wood = rgb(176.0, 116.0, 68.0)
  for left in [-49.0, 46.0] {
    block(pen, left, front_edge - 400.0, 3.0, 400.0, lit(wood * 0.3, warmth))
  }

  block(pen, -50.0, front_edge - 9.0, 100.0, 9.0, lit(wood * 0.32, warmth))
  block(pen, -53.0, front_edge - 1.6, 106.0, 1.6, lit(wood * 0.55, warmth))
  top = [
    point(-53.0, front_edge),
    point(53.0, front_edge),
    point(48.0, desk_level),
    point(-48.0, desk_level),
  ]
  fill(pen, [Polygon(top)], lit(wood, warmth))
}

pub fn draw_things(pen: Pen, warmth: F64, time: Time) {
  standing_at(pen, -36.0, () => draw_books(pen, warmth))
  standing_at(pen, -21.0, () => draw_clock(pen, warmth, time))
  standing_at(pen, 0.0, () => draw_letter(pen, warmth))
  standing_at(pen, 21.0, () => draw_mug(pen, warmth))
  standing_at(pen, 37.0, () => draw_plant(pen, warmth))
}

fn standing_at(pen: Pen, x: F64, draw: fn()) {
  pen.save()
  pen.translate(x, desk_level - 3.0)
  pen.line_cap = :round
  draw()
  pen.restore()
}

fn draw_books(pen: Pen, warmth: F64) {
  covers = [rgb(62.0, 104.0, 120.0), rgb(176.0, 70.0, 56.0), rgb(206.0, 168.0, 88.0)]
  for i, cover in covers {
    (left, bottom, width) = (-7.0 + F64(i * 5 % 3) * 0.7, F64(i) * 2.3, 14.0 - F64(i) * 1.3)
    block(pen, left, bottom, width, 2.2, lit(cover, warmth))
    block(pen, left + 0.8, bottom + 0.45, width - 0.8, 1.3, lit(rgb(240.0, 222.0, 190.0), warmth))
  }
}

fn draw_clock(pen: Pen, warmth: F64, time: Time) {
  (brass, ink) = (lit(rgb(214.0, 160.0, 70.0), warmth), "rgb(24 20 28)")
  middle = point(0.0, 4.2)
  for side in [-1.0, 1.0] {
    line(pen, middle, point(side * 2.6, 0.2), brass, 0.5)
    discs(pen, [middle + point(side * 2.3, 3.2)], 1.2, brass)
  }

  discs(pen, [middle], 3.6, brass)
  discs(pen, [middle], 3.0, lit(rgb(255.0, 244.0, 220.0), 0.25 + warmth * 0.75))
  discs(pen, List.filled_by(12, hour => middle + heading(F64(hour) * 30.0) * 2.55), 0.11, ink)
  line(pen, middle, middle + heading(90.0 - F64(time) / 120.0) * 1.5, ink, 0.36)
  line(pen, middle, middle + heading(90.0 - F64(time % 3600) / 10.0) * 2.3, ink, 0.22)
}

fn draw_letter(pen: Pen, warmth: F64) {
  sheet = [point(-9.0, -2.2), point(7.0, -1.9), point(6.5, 2.0), point(-7.0, 1.8)]
  fill(pen, [Polygon(sheet)], lit(rgb(255.0, 240.0, 210.0), warmth))
  for i, length in [7.0, 10.0, 9.5, 5.0] {
    start = point(-5.6 - F64(i) * 0.35, 1.1 - F64(i) * 0.8)
    line(pen, start, start + point(length, 0.15), lit(rgb(130.0, 116.0, 120.0), warmth), 0.14)
  }

  line(pen, point(8.5, -1.6), point(12.5, 1.2), lit(rgb(240.0, 190.0, 60.0), warmth), 0.5)
}

fn draw_mug(pen: Pen, warmth: F64) {
  glaze = lit(rgb(110.0, 160.0, 170.0), warmth)
  pen.begin_path()
  pen.arc(2.4, 2.7, 1.6, -pi / 2.0, pi / 2.0)
  stroke(pen, glaze, 0.6)
  pen.begin_path()
  pen.round_rect(-2.4, 0, 4.8, 5.2, 0.7)
  pen.fill_style = glaze
  pen.fill()
  block(pen, -2.4, 3.6, 4.8, 0.6, lit(rgb(240.0, 226.0, 200.0), warmth))
}

// The plant droops in the dark, and lifts its leaves to the light.
fn draw_plant(pen: Pen, warmth: F64) {
  root = point(0.0, 4.6)
  for i, lean in [-1.0, 1.0, -0.55, 0.6, -0.1] {
    way = heading(90.0 + lean * (88.0 - 34.0 * warmth))
    (side, tip) = (way.perpendicular() * 2.2, root + way * (9.0 - lean.abs() * 1.5))
    middle = root.mix(tip, 0.6)
    pen.begin_path()
    pen.move_to(root.x, root.y)
    pen.quadratic_curve_to(middle.x + side.x, middle.y + side.y, tip.x, tip.y)
    pen.quadratic_curve_to(middle.x - side.x, middle.y - side.y, root.x, root.y)
    pen.fill_style = lit(rgb(84.0, 140.0, 76.0) * (0.85 + F64(i) * 0.09), warmth)
    pen.fill()
  }

  clay = rgb(196.0, 106.0, 70.0)
  pot = [point(-2.0, 0.0), point(2.0, 0.0), point(2.7, 4.0), point(-2.7, 4.0)]
  fill(pen, [Polygon(pot)], lit(clay * 0.9, warmth))
  block(pen, -3.1, 3.8, 6.2, 1.2, lit(clay, warmth))
}
