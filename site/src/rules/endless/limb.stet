// The shape that every endless picture is built from. It runs from a root to a tip, and can be a
// petal, a triangle, a shield or a barrel.
import random { Rng }
import ./dice { between }
import ../polygon { Polygon }
import ../space { Point }

pub table Form | has_blunt_root: Bool | has_blunt_tip: Bool {
  leaf         | false                | false
  blade        | true                 | false
  fan          | false                | true
  block        | true                 | true
}

pub data Limb { root: Point, tip: Point, width: F64, form: Form }

// The two sides differ by up to `skew`, so with none the shape is its own mirror image.
pub fn Limb.outline(self, edit rng: Rng, skew: F64) -> Polygon {
  run = @tip - @root
  aside = run.perpendicular().normalize_or_zero() * (@width / 2.0)
  at_root = end_width(edit rng, @form.has_blunt_root)
  at_tip = end_width(edit rng, @form.has_blunt_tip)
  (waist, lean) = (between(edit rng, 0.3, 0.7), between(edit rng, -skew, skew))
  var corners = List<Point>()
  for side in [-1.0, 1.0] {
    corners.push(@root + aside * (side * at_root))
    corners.push(@tip + aside * (side * at_tip))
    if max(at_root, at_tip) < 1.0 {
      corners.push(@root + run * (waist + side * lean) + aside * side)
    }
  }

  polygon.hull(corners)
}

// This is a share of the limb's width. An end that's nearly as wide is made the widest part.
fn end_width(edit rng: Rng, is_blunt: Bool) -> F64 {
  if not is_blunt { return 0.0 }
  share = between(edit rng, 0.35, 0.9)
  if share > 0.7 { 1.0 } else { share }
}
