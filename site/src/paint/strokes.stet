// Small additions to the canvas's own drawing calls.
import browser
import math { tau }
import ../camera { Camera }
import ../rules/polygon { Polygon }
import ../rules/space { Point }

pub type Pen = CanvasRenderingContext2D

pub data Color { red: F64, green: F64, blue: F64 }
pub Color is vector

pub fn rgb(red: F64, green: F64, blue: F64) -> Color { Color { red, green, blue } }

pub fn Color.mix(self, other: Color, share: F64) -> Color { self + (other - self) * share }

pub fn Color.css(self, opacity: F64 = 1.0) -> Text {
  "rgb({@red.round()} {@green.round()} {@blue.round()} / {opacity.to_fixed(3)})"
}

// Runs `draw` with the pen in the wall's centimeters, and y upward.
pub fn on_wall(pen: Pen, camera: Camera, draw: fn()) {
  pen.save()
  pen.translate(camera.origin.x, camera.origin.y)
  pen.scale(camera.wall_scale, -camera.wall_scale)
  draw()
  pen.restore()
}

// The shapes make one path, so they fill with no seams, and no darker where they overlap.
pub fn outline(pen: Pen, shapes: [Polygon]) {
  pen.begin_path()
  for shape in shapes {
    for i, corner in shape.corners {
      if i == 0 { pen.move_to(corner.x, corner.y) } else { pen.line_to(corner.x, corner.y) }
    }

    pen.close_path()
  }
}

pub fn fill(pen: Pen, shapes: [Polygon], color: Str) {
  outline(pen, shapes)
  pen.fill_style = color
  pen.fill()
}

pub fn stroke(pen: Pen, color: Str, width: F64) {
  pen.stroke_style = color
  pen.line_width = width
  pen.stroke()
}

pub fn line(pen: Pen, from: Point, to: Point, color: Str, width: F64) {
  pen.begin_path()
  pen.move_to(from.x, from.y)
  pen.line_to(to.x, to.y)
  stroke(pen, color, width)
}

pub fn block(pen: Pen, left: F64, bottom: F64, width: F64, height: F64, color: Str) {
  pen.fill_style = color
  pen.fill_rect(left, bottom, width, height)
}

pub fn discs(pen: Pen, centers: [Point], radius: F64, color: Str) {
  pen.begin_path()
  for center in centers {
    pen.move_to(center.x + radius, center.y)
    pen.arc(center.x, center.y, radius, 0, tau)
  }

  pen.fill_style = color
  pen.fill()
}
