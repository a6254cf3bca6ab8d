// The wall, the empty frame that hangs on it, the target and the light.
import browser
import ./strokes { Color, Pen, block, discs, fill, line, outline, rgb, stroke }
import ../camera { desk_level }
import ../rules/brightness
import ../rules/light { Patch }
import ../rules/polygon { Polygon }
import ../rules/space { Point, point }

// This is far enough to fill any screen.
const reach = 400.0

const unlit = rgb(24.0, 26.0, 40.0)

// The color of the wall where `level` patches overlap, which depends on nothing else. Each patch
// takes it the same share of the remaining way to white.
pub fn light_color(level: Int) -> Color {
  white = rgb(255.0, 255.0, 255.0)
  kept = rgb(0.08.powi(level), 0.38.powi(level), 0.74.powi(level))
  white - rgb(
    (255.0 - unlit.red) * kept.red,
    (255.0 - unlit.green) * kept.green,
    (255.0 - unlit.blue) * kept.blue,
  )
}

// The color of a part of the target that wants `level` patches.
pub fn target_color(level: Int) -> Color { rgb(190.0, 205.0, 240.0).mix(unlit, 0.79.powi(level)) }

pub fn draw_wall(pen: Pen, warmth: F64) {
  glow = pen.create_radial_gradient(0, -6, 20, 0, -6, 85)
  glow.add_color_stop(0, rgb(40.0, 41.0, 60.0).mix(rgb(112.0, 78.0, 62.0), warmth).css())
  glow.add_color_stop(1, rgb(17.0, 18.0, 29.0).mix(rgb(34.0, 26.0, 34.0), warmth).css())
  pen.fill_style = glow
  pen.fill_rect(-reach, -reach, 2.0 * reach, 2.0 * reach)
  for i in -24..24 {
    block(pen, F64(i) * 7.0 + 1.75, -reach, 3.5, 2.0 * reach, "rgb(0 0 0 / 0.07)")
  }

  wire = rgb(90.0, 88.0, 100.0).mix(rgb(190.0, 150.0, 100.0), warmth).css()
  for side in [-1.0, 1.0] {
    line(pen, point(side * 12.0, 25.0), point(0.0, 29.5), wire, 0.15)
  }

  discs(pen, [point(0.0, 29.5)], 0.45, wire)
  block(pen, -31.6, -27.0, 64.0, 52.0, "rgb(0 0 0 / 0.28)")
  fill(pen, [brightness.frame()], unlit.css())
  draw_molding(pen, rgb(66.0, 55.0, 58.0).mix(rgb(140.0, 94.0, 56.0), warmth))
}

fn draw_molding(pen: Pen, wood: Color) {
  for (inset, width, shade) in [(0.9, 1.8, 1.0), (0.2, 0.4, 0.65), (1.3, 0.35, 1.25)] {
    corner = brightness.frame().corners[2] + inset
    pen.begin_path()
    pen.rect(-corner.x, -corner.y, 2.0 * corner.x, 2.0 * corner.y)
    stroke(pen, (wood * shade).css(), width)
  }
}

// The picture that's wanted, as shapes to draw.
pub data Guide { layers: List<List<Polygon>> = [], dots: List<Point> = [] }

pub fn Guide.new(parts: [Patch]) -> Guide {
  frame = brightness.frame()
  Guide {
    layers: brightness.layers(parts).map(layer => layer.filter_map(it => it.overlap(frame))),
    dots: brightness.contour(parts, 0.9).filter(dot => frame.contains(dot)),
  }
}

pub fn draw_target(pen: Pen, guide: Guide, strength: F64) {
  for depth, layer in guide.layers {
    fill(pen, layer, unlit.mix(target_color(depth + 1), strength).css())
  }
}

// The dots go over the light, so that the target can still be seen through it.
pub fn draw_dots(pen: Pen, guide: Guide, strength: F64) {
  discs(pen, guide.dots, 0.24, unlit.css(opacity: 0.55 * strength))
  discs(pen, guide.dots, 0.14, "rgb(215 226 255 / {strength})")
}

// The layers are opaque, so nothing that's behind them changes how bright they are.
pub fn draw_light(pen: Pen, patches: [Patch]) {
  layers = brightness.layers(patches)
  lit = layers.first() else return
  pen.save()
  outline(pen, [polygon.rectangle(-reach, desk_level, reach, reach)])
  pen.clip()
  for depth, layer in layers { fill(pen, layer, light_color(depth + 1).css()) }
  outline(pen, lit)
  pen.clip()
  draw_molding(pen, rgb(190.0, 112.0, 48.0))
  pen.restore()
}

// At this size the dots have to run together into a line, or the light would hide the target.
pub fn draw_glimpse(pen: Pen, guide: Guide, patches: [Patch]) {
  fill(pen, [brightness.frame()], unlit.css())
  draw_target(pen, guide, 1.0)
  draw_light(pen, patches)
  discs(pen, guide.dots, 0.45, "rgb(125 140 185)")
}
