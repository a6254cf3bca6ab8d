// Proposes two pictures that share most of their shards.
//
// The sun carries each patch its own way, so such a pair can't be drawn first and seated afterward.
// It's grown a shard at a time: a limb is drawn on one picture, its glass is cut, and it's kept if
// what that glass throws at the other hour suits the other picture too.
import random { Rng }
import ./dice { between }
import ./fairness
import ./limb { Form, Limb }
import ../cutting
import ../light
import ../mirror { Face, Setting, Shard }
import ../polygon { Polygon }
import ../puzzle { Puzzle, Request }
import ../sill
import ../space { heading, point }
import ../sun { Time }

// Which pictures a shard serves.
type Duty = both | first | second

// The shards that serve both come first, since the others only have to touch them.
const rosters: List<List<Duty>> = [
  [:both, :both, :both, :both, :first, :second],
  [:both, :both, :both, :first, :second, :first],
  [:both, :both, :both, :second, :first, :second],
]

// A figure that has no room for its next limb is given up.
const max_tries = 150

// A picture as it grows.
data Figure { time: Time, shapes: List<Polygon> = [] }

pub fn propose(edit rng: Rng, first: Time, second: Time) -> Puzzle? {
  roster = rosters[rng.below(rosters.size)]
  form = [Form.leaf, :blade, :fan][rng.below(3)]
  var figures = [Figure { time: first }, Figure { time: second }]
  var seats = List<(Shard, Setting)?>.filled(roster.size, none)
  for duty in roster {
    if not add_shard(edit rng, edit figures, edit seats, duty, form) { return none }
  }

  cuts = seats.filter_map(seat => seat)
  requests = [Request { name: "Before", time: first }, Request { name: "After", time: second }]
  Puzzle(cuts.map(it => it.0), cuts.map(it => it.1), requests) catch _ { return none }
}

fn add_shard(
  edit rng: Rng,
  edit figures: [Figure],
  edit seats: [(Shard, Setting)?],
  duty: Duty,
  form: Form,
) -> Bool {
  free = List.filled_by(seats.size, i => i).filter(i => seats[i] is none)
  for _ in 0..max_tries {
    here = match duty {
      :both => rng.below(2)
      :first => 0
      :second => 1
    }

    shape = sprout(edit rng, figures[here].shapes, form)
    if not figures[here].has_place_for(shape) { continue }
    seat = free[rng.below(free.size)]
    (shard, setting) =
      cutting.cut(shape, figures[here].time, sill.pivot(seat, seats.size), rng.below(360))
    if not cutting.has_room(seats.filter_map(it => it?.0) + [shard]) { continue }
    drifted = light.cast([shard], [setting], figures[1 - here].time)[0]?.whole else continue
    if duty == :both {
      if not figures[1 - here].has_place_for(drifted) { continue }
      figures[1 - here].shapes.push(drifted)
    } else if not fairness.is_outside(drifted) {
      continue
    }

    figures[here].shapes.push(shape)
    seats[seat] = (shard, setting)
    return true
  }

  false
}

// A limb that starts within one of the shapes, toward a corner, and heads outward.
fn sprout(edit rng: Rng, shapes: [Polygon], form: Form) -> Polygon {
  var root = point(between(edit rng, -25.0, 25.0), between(edit rng, -20.0, 20.0))
  var bearing = between(edit rng, 0.0, 360.0)
  if not shapes.is_empty() {
    parent = shapes[rng.below(shapes.size)]
    outward = parent.corners[rng.below(parent.corners.size)] - parent.center()
    root = parent.center() + outward * between(edit rng, 0.2, 0.7)
    bearing = space.degrees_of(outward) + between(edit rng, -80.0, 80.0)
  }

  tip = root + heading(bearing) * between(edit rng, 14.0, 27.0)
  Limb { root, tip, width: between(edit rng, 9.0, 15.0), form }.outline(edit rng, 0.2)
}

// A limb has to join the figure, and most of it has to stand clear, so that its shape can be seen.
fn Figure.has_place_for(self, shape: Polygon) -> Bool {
  if not fairness.is_inside(shape) { return false }
  joints = @shapes.map(other => fairness.shared_area(shape, other))
  joints.is_empty()
    or (joints.any(it => it >= fairness.least_joint) and joints.sum() <= 0.25 * shape.area())
}
