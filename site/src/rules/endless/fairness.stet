// What every endless puzzle has to be, whichever way it was proposed.
import ./id { Grade }
import ../brightness { columns, frame_height, frame_width, spot_count }
import ../light
import ../polygon { Polygon }
import ../puzzle { Picture, Puzzle }

// A patch keeps this many centimeters from the frame's edge, so that it's plain which side it's on.
const margin = 1.0

// Patches that share fewer square centimeters than this don't look joined.
pub const least_joint = 3.0

pub fn is_inside(shape: Polygon) -> Bool {
  (right, top) = (F64(frame_width) / 2.0 - margin, F64(frame_height) / 2.0 - margin)
  shape.corners.all(it => it.x.abs() <= right and it.y.abs() <= top)
}

pub fn is_outside(shape: Polygon) -> Bool {
  (right, top) = (F64(frame_width) / 2.0 + margin, F64(frame_height) / 2.0 + margin)
  shape.overlap(polygon.rectangle(-right, -top, right, top)) is none
}

pub fn shared_area(shape: Polygon, other: Polygon) -> F64 { shape.overlap(other)?.area() else 0.0 }

pub fn are_joined(shapes: [Polygon]) -> Bool {
  var joined: List<Int> = [0], next = 0
  while joined.get(next) is some(from) {
    for i, shape in shapes {
      if not joined.has(i) and shared_area(shapes[from], shape) >= least_joint { joined.push(i) }
    }

    next += 1
  }

  joined.size == shapes.size
}

// These are the rules that a proposal can break. It keeps the others by the way that it's drawn.
pub fn is_fair(puzzle: Puzzle, grade: Grade) -> Bool {
  puzzle.pictures.all(picture => {
    lit = picture.target.count(level => level > 0)
    if grade == :medium and picture.target.count(level => level > 1) * 10 < lit { return false }
    lit * 8 >= spot_count
      and figure_size(picture.target) == lit
      and needs_every_part(puzzle, picture)
  })
}

// The score goes by spots and not by areas, so this asks for a little over the 5% that's promised.
fn needs_every_part(puzzle: Puzzle, picture: Picture) -> Bool {
  areas = light.thrown(puzzle.parts_of(picture)).map(patch => patch.whole.area())
  total = areas.sum()
  areas.all(area => area >= 0.055 * total)
}

// How many lit spots can be reached from the first, without a diagonal step. The margin is dark, so
// no step leaves the grid.
fn figure_size(target: [Size]) -> Int {
  var is_left = target.map(level => level > 0), size = 0
  var pending: List<Int> = [is_left.find(true) else return 0]
  while pending.pop() is some(spot) {
    if not is_left[spot] { continue }
    is_left[spot] = false
    size += 1
    pending.extend([spot - 1, spot + 1, spot - columns, spot + columns])
  }

  size
}
