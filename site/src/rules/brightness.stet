// How bright the wall is inside the picture frame, and how well that matches a target.
import ./light { Patch }
import ./polygon { Polygon }
import ./space { Point, point }

pub const frame_width = 60
pub const frame_height = 48

// The frame is judged at a grid of spots, half a centimeter apart.
pub const columns = frame_width * 2
const rows = frame_height * 2
pub const spot_count = columns * rows

// A picture is made once it matches by this many percent.
pub const pass_mark = 98

pub fn frame() -> Polygon {
  (right, top) = (F64(frame_width) / 2.0, F64(frame_height) / 2.0)
  polygon.rectangle(-right, -top, right, top)
}

// Each spot is a hair off the middle of its cell. Otherwise the edges of a drawing, whose corners
// are round numbers, would run right through some, and rounding would decide whether those are lit.
pub fn spot(index: Int) -> Point {
  cell = point(F64(index % columns - columns / 2), F64(index / columns - rows / 2))
  (cell + point(0.4871, 0.5237)) / 2.0
}

// The brightness of each spot in the frame.
pub fn measure(patches: [Patch]) -> List<Size> {
  claim result.size == spot_count
  claim every i, level in result { level == patches.count(patch => patch.covers(spot(i))) }

  var levels = List<Size>()
  for i in 0..spot_count {
    here = spot(i)
    levels.push(patches.count(patch => patch.covers(here)))
  }

  levels
}

// How much light would have to be added or taken away to make the target.
spec fn wrong_light(lit: [Size], target: [Size]) -> Int {
  range_list(0, lit.size).sum(i => (lit[i] - target[i]).abs())
}

// The light that's where the target wants it, as a share of all that's either cast or wanted. So
// light that's missing, light that spills and an overlap that's too bright all count against it.
pub fn match_percent(lit: [Size], target: [Size]) -> Int {
  require lit.size == target.size

  spec wanted = target.sum()
  spec wrong = wrong_light(lit, target)
  claim 0 <= result <= 100
  claim (result == 100) == (lit == target)

  // A wall that's plainly wrong never passes, and one that's very nearly right always does.
  claim if result >= pass_mark { wrong * 49 <= wanted }
  claim if wrong * 50 <= wanted { result >= pass_mark }

  var shared = 0, either = 0
  for i in 0..lit.size {
    invariant 0 <= shared <= target[..i].sum() <= either
    invariant either - shared == range_list(0, i).sum(j => (lit[j] - target[j]).abs())
    invariant (shared == either) == (lit[..i] == target[..i])

    shared += min(lit[i], target[i])
    either += max(lit[i], target[i])
  }

  if either == 0 { 100 } else { shared * 100 / either }
}

// The same brightness as shapes to draw. The first layer is where there's any light, the second is
// where at least two patches overlap, and so on.
pub fn layers(patches: [Patch]) -> List<List<Polygon>> {
  var stack = List<List<Polygon>>()
  for patch in patches {
    stack.push([])
    for depth in reverse 1..stack.size {
      for piece in patch.pieces {
        overlaps = stack[depth - 1].filter_map(below => below.overlap(piece))
        stack[depth].append(overlaps)
      }
    }

    stack[0].extend(patch.pieces)
  }

  stack.filter(layer => not layer.is_empty())
}

// Dots along every line at which the brightness changes. Where two patches only meet there are
// none, so the dots don't give away how a picture is put together.
pub fn contour(patches: [Patch], spacing: F64) -> List<Point> {
  var dots = List<Point>()
  for edge in patches.flat_map(patch => patch.whole.edges()) {
    run = edge.to - edge.from
    aside = run.perpendicular().normalize_or_zero() * 0.02
    count = (run.length() / spacing).round().to_int_clamped(1, 1000)
    for i in 0..count {
      dot = edge.from + run * ((F64(i) + 0.5) / F64(count))
      left = patches.count(patch => patch.covers(dot + aside))
      right = patches.count(patch => patch.covers(dot - aside))
      if left != right { dots.push(dot) }
    }
  }

  dots
}
