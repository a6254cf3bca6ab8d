// Proposes a picture that's its own mirror image, and glass to make it with.
import random { Rng }
import ./dice { between, jitter }
import ./fairness
import ./limb { Form, Limb }
import ./motifs { Motif }
import ../cutting
import ../polygon { Polygon }
import ../puzzle { Puzzle, Request }
import ../space { point }
import ../sun { Time }

// Some drawings are too large for any seating, so they're given up.
const max_seatings = 12

pub fn propose(edit rng: Rng, motif: Motif, count: Int, time: Time) -> Puzzle? {
  shapes = draw(edit rng, motif, count)
  if not (shapes.all(fairness.is_inside) and fairness.are_joined(shapes)) { return none }
  var parts = shapes.map(shape => (shape, time))
  requests = [Request { name: motif.name, time }]
  for _ in 0..max_seatings {
    if cutting.try_seating(edit rng, edit parts, requests) is some(puzzle) { return puzzle }
  }

  none
}

fn draw(edit rng: Rng, motif: Motif, count: Int) -> List<Polygon> {
  stretch = point(between(edit rng, 0.8, 1.15), between(edit rng, 0.8, 1.05))
  var shapes = List<Polygon>()
  for limb in motif.limbs {
    if shapes.size == count { break }
    is_paired = limb.tip.x != 0.0

    // A limb along the middle has to stay there.
    freedom = point(if is_paired { 1.0 } else { 0.0 }, 1.0)
    varied = Limb {
      root: limb.root.times(stretch) + jitter(edit rng, 2.0).times(freedom),
      tip: limb.tip.times(stretch)
        + jitter(edit rng, if is_paired { 5.0 } else { 3.0 }).times(freedom),
      width: limb.width * between(edit rng, 0.8, 1.35),
      form: if rng.below(3) == 0 { Form.all[rng.below(Form.all.size)] } else { limb.form },
    }

    shape = varied.outline(edit rng, if is_paired { 0.2 } else { 0.0 })
    if is_paired {
      shapes.push(Polygon(shape.corners.map(it => point(-it.x, it.y))))
    }

    shapes.push(shape)
  }

  shapes
}
