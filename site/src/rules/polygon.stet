// Convex polygons, which are the shape of every shard, shadow and patch of light.
import ./space { Point, point }

// Cutting along a shared edge leaves slivers smaller than this, which count as nothing.
const least_area = 1e-6

// The corners run counterclockwise.
pub type Polygon { pub readonly corners: List<Point> }

// The corners may run either way round.
pub fn Polygon.new(corners: [Point]) -> Polygon {
  require is_convex(corners)
  claim identical(result.corners[..], corners) or identical(result.corners, corners.reversed())

  Polygon { corners: if signed_area(corners) < 0.0 { corners.reversed() } else { corners } }
}

// Whether all of the corners are on the same side of every edge, to within rounding.
pub fn is_convex(corners: [Point]) -> Bool {
  if not corners.all(corner => corner.is_finite()) { return false }
  slack = 1e-10 * (1.0 + (corners.map(it => it.length_squared()).max() else 0.0))
  var leftmost = 0.0, rightmost = 0.0
  for i, from in corners {
    edge = Edge { from, to: corners[(i + 1) % corners.size] }
    for corner in corners {
      side = edge.side_of(corner)
      leftmost = max(leftmost, side)
      rightmost = max(rightmost, -side)
    }
  }

  min(leftmost, rightmost) <= slack
}

fn signed_area(corners: [Point]) -> F64 {
  var twice = 0.0
  for i, corner in corners { twice += corner.cross(corners[(i + 1) % corners.size]) }
  twice / 2.0
}

pub fn Polygon.area(self) -> F64 { signed_area(@corners) }

pub fn Polygon.is_empty(self) -> Bool { @area() < least_area }

pub data Edge { from: Point, to: Point }

// This is positive for a spot on the edge's left, which is a polygon's inside.
fn Edge.side_of(self, spot: Point) -> F64 { (@to - @from).cross(spot - @from) }

// Clipping can leave two corners all but on top of each other, and the edge between those may point
// anywhere. So it has no sides: nothing is cut along it, and no spot is outside it.
fn Edge.has_sides(self) -> Bool { (@to - @from).length_squared() > 1e-14 }

pub fn Polygon.edges(self) -> List<Edge> { List.filled_by(@corners.size, i => @edge(i)) }

fn Polygon.edge(self, i: Int) -> Edge {
  Edge { from: @corners[i], to: @corners[(i + 1) % @corners.size] }
}

pub fn Polygon.contains(self, spot: Point) -> Bool {
  for i in 0..@corners.size {
    edge = @edge(i)
    if edge.side_of(spot) < 0.0 and edge.has_sides() { return false }
  }

  not @is_empty()
}

// The point that the shape would balance on.
pub fn Polygon.center(self) -> Point {
  var moment = point(0.0, 0.0)
  for edge in @edges() { moment += (edge.from + edge.to) * edge.from.cross(edge.to) }
  moment / (6.0 * @area())
}

// Keeps the part of a convex outline where `height` isn't negative. The height has to change at a
// steady rate along any line, as a distance from a plane does.
pub fn clip<T: Copy>(corners: [T], height: fn(T) -> F64, mix: fn(T, T, F64) -> T) -> List<T> {
  var kept = List<T>()
  for i, corner in corners {
    next = corners[(i + 1) % corners.size]
    (here, there) = (height(corner), height(next))
    if here >= 0.0 { kept.push(corner) }
    if (here > 0.0 and there < 0.0) or (here < 0.0 and there > 0.0) {
      kept.push(mix(corner, next, here / (here - there)))
    }
  }

  kept
}

fn Polygon.left_of(self, edge: Edge) -> Polygon {
  Polygon { corners: clip(@corners, it => edge.side_of(it), (a, b, share) => a.mix(b, share)) }
}

fn Polygon.cutting_edges(self) -> List<Edge> { @edges().filter(edge => edge.has_sides()) }

pub fn Polygon.overlap(self, other: Polygon) -> Polygon? {
  if other.is_empty() { return none }
  var shared = copy self
  for edge in other.cutting_edges() { shared = shared.left_of(edge) }
  if shared.is_empty() { none } else { shared }
}

// What's left when `hole` is cut out, as convex pieces that don't overlap.
pub fn Polygon.without(self, hole: Polygon) -> List<Polygon> {
  if @overlap(hole) is none { return [self] }
  var pieces = List<Polygon>(), rest = copy self
  for edge in hole.cutting_edges() {
    outside = rest.left_of(Edge { from: edge.to, to: edge.from })
    if not outside.is_empty() { pieces.push(outside) }
    rest = rest.left_of(edge)
  }

  pieces
}

// How far it is from the corner of either shape that's furthest from any corner of the other.
pub fn Polygon.gap_to(self, other: Polygon) -> F64 {
  max(furthest(@corners, other.corners), furthest(other.corners, @corners))
}

fn furthest(corners: [Point], others: [Point]) -> F64 {
  gaps = corners.map(corner => others.map(it => (it - corner).length()).min() else F64.infinity())
  gaps.max() else 0.0
}

pub fn rectangle(left: F64, bottom: F64, right: F64, top: F64) -> Polygon {
  Polygon([point(left, bottom), point(right, bottom), point(right, top), point(left, top)])
}

// The smallest convex polygon that holds all of the points.
pub fn hull(points: [Point]) -> Polygon {
  sorted = points.sorted_by(it => (it.x, it.y))
  Polygon { corners: half_hull(sorted) + half_hull(sorted.reversed()) }
}

// The chain of left turns from the first point up to the last, which it leaves out.
fn half_hull(points: [Point]) -> List<Point> {
  var chain = List<Point>()
  for next in points {
    while chain is [.., from, to] and Edge { from, to }.side_of(next) <= 0.0 { _ = chain.pop() }
    chain.push(next)
  }

  _ = chain.pop()
  chain
}
