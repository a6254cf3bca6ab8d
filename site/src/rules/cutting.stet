// Cuts glass to suit a drawing. Each shape is traced back along its beam onto a mirror, and that
// becomes the shard's outline. From there on only the outline is used, and never the drawing.
import random { Rng }
import ./light
import ./mirror { Face, Setting, Shard, Spin }
import ./polygon { Polygon }
import ./puzzle { Puzzle, Request }
import ./sill
import ./space { Point, Vector, point, vector }
import ./sun { Time }

// Each shape is a convex polygon on the wall, written as the `points` of one in SVG are.
pub data Drawing { name: Text, time: Time, shapes: List<Text> }

pub fn read_shape(points: Str) -> Polygon { Polygon(points.words().list().map(read_point)) }

fn read_point(pair: Str) -> Point {
  (x, some(y)) = pair.cut(',') else panic("a corner needs a comma")
  point(x.to_float() else panic("x isn't a number"), y.to_float() else panic("y isn't a number"))
}

const max_tries = 2000

// Tries seatings until one works. The seed is fixed, so a level is the same each time.
pub fn puzzle_of(drawings: [Drawing]) -> Puzzle {
  var parts = drawings.flat_map(it => it.shapes.map(shape => (read_shape(shape), it.time)))
  requests = drawings.map(it => Request { name: it.name, time: it.time })
  var rng = random.new(parts.size)
  for _ in 0..max_tries {
    puzzle = try_seating(edit rng, edit parts, requests) else continue
    if not has_stray_light(puzzle, drawings) { return puzzle }
  }

  panic("these drawings can't be seated on the sill")
}

// Deals the shapes to the stands at random, and cuts glass that throws each at its hour. It's none
// if the shards have no room, or don't make a puzzle. Every level, link and endless emblem depends
// on these draws, and on each try's shuffling what the last one left.
pub fn try_seating(edit rng: Rng, edit parts: [(Polygon, Time)], requests: [Request]) -> Puzzle? {
  rng.shuffle(edit parts)
  cuts = List.filled_by(parts.size, seat => {
    cut(parts[seat].0, parts[seat].1, sill.pivot(seat, parts.size), rng.below(360))
  })

  shards = cuts.map(it => it.0)
  if not has_room(shards) { return none }
  Puzzle(shards, cuts.map(it => it.1), requests) catch _ { return none }
}

// Whether the shards stay clear of each other, however they're turned.
pub fn has_room(shards: [Shard]) -> Bool {
  for i, shard in shards {
    for other in shards[..i] {
      if (shard.pivot - other.pivot).length() <= shard.radius() + other.radius() { return false }
    }
  }

  true
}

// Whether a shard that was cut for one picture shines into the frame at the hour of another.
fn has_stray_light(puzzle: Puzzle, drawings: [Drawing]) -> Bool {
  for i, picture in puzzle.pictures {
    if light.thrown(puzzle.parts_of(picture)).size > drawings[i].shapes.size { return true }
  }

  false
}

pub fn cut(shape: Polygon, time: Time, pivot: Vector, spin: Spin) -> (Shard, Setting) {
  setting = mirror.aim(pivot, sun.ray(time), shape.center(), spin)
  face = Face(pivot, setting)
  beam = face.beam(sun.ray(time)) else panic("a shape is out of the sun's reach")
  outline = Polygon(shape.corners.map(it => face.trace(vector(it.x, it.y, 0.0), beam)))
  (Shard { pivot, outline }, setting)
}
