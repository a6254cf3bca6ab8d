// The patches that the shards throw on the wall, less whatever they block of each other's light.
import ./mirror { Face, Setting, Shard }
import ./polygon { Polygon }
import ./space { Point, Vector }
import ./sun { Time }

// A shard as it stands at one setting.
pub data Mirror { face: Face, outline: Polygon }

pub fn Mirror.new(shard: Shard, setting: Setting) -> Mirror {
  Mirror { face: Face(shard.pivot, setting), outline: shard.outline }
}

// The corners of the glass, in the room.
pub fn Mirror.corners(self) -> List<Vector> { @outline.corners.map(it => @face.place(it)) }

// `whole` is what the shard would throw if it stood alone. `pieces` are the parts of that which
// reach the wall, and they don't overlap. If any is missing, `blocker` is a shard that's in the
// way.
pub type Patch {
  pub readonly whole: Polygon,
  pub readonly pieces: List<Polygon>,
  pub readonly blocker: Int?,
}
  claim if @blocker is none { @pieces.size == 1 and identical(@pieces[0], @whole) }

pub fn Patch.unblocked(whole: Polygon) -> Patch { Patch { whole, pieces: [whole], blocker: none } }

pub fn Patch.is_blocked(self) -> Bool { @blocker is not none }

pub fn Patch.covers(self, spot: Point) -> Bool {
  claim if not @is_blocked() { result == @whole.contains(spot) }

  @pieces.any(piece => piece.contains(spot))
}

// Whether `spots` are the corners of a shape on the glass, in order, each carried along the beam.
spec fn are_carried(face: Face, shape: Polygon, beam: Vector, spots: [Point]) -> Bool {
  spots.size == shape.corners.size
    and every i, corner in shape.corners { mirror.is_in_line(face.place(corner), beam, spots[i]) }
}

// A mirror may turn a shape over, so its image's corners can run the other way round.
spec fn is_image(face: Face, shape: Polygon, beam: Vector, image: Polygon) -> Bool {
  are_carried(face, shape, beam, image.corners)
    or are_carried(face, shape, beam, image.corners.reversed())
}

// A mirror has a patch just when it has a beam. That beam is the sunlight's reflection, and the
// whole patch is the image of the mirror's outline along it.
spec fn is_thrown_by(face: Face, outline: Polygon, sunlight: Vector, found: Patch?) -> Bool {
  beam = face.beam(sunlight) else return found is none
  patch = found else return false
  mirror.is_reflection(sunlight, face.normal, beam) and is_image(face, outline, beam, patch.whole)
}

// Whether `other` shades any of the glass, from the sun or from the wall.
spec fn is_in_the_way(other: Mirror, glass: Mirror, sunlight: Vector) -> Bool {
  beam = glass.face.beam(sunlight) else return false
  glass.outline.overlap(shadow_on(glass.face, other, sunlight)) is not none
    or glass.outline.overlap(shadow_on(glass.face, other, beam)) is not none
}

pub spec fn blocks(
  shards: [Shard],
  settings: [Setting],
  time: Time,
  other: Int,
  index: Int,
) -> Bool {
  require settings.size == shards.size, 0 <= index < shards.size

  if other == index or not (0 <= other < shards.size) { return false }
  glass = Mirror(shards[index], settings[index])
  is_in_the_way(Mirror(shards[other], settings[other]), glass, sun.ray(time))
}

// There's an entry for each shard, which is none if its light doesn't head for the wall.
pub fn cast(shards: [Shard], settings: [Setting], time: Time) -> List<Patch?> {
  require settings.size == shards.size
  claim result.size == shards.size
  claim every i, shard in shards {
    is_thrown_by(Face(shard.pivot, settings[i]), shard.outline, sun.ray(time), result[i])
  }

  // No shard is blamed wrongly, and none that's in the way is overlooked.
  claim every i, found in result {
    match found?.blocker {
      some(other) => blocks(shards, settings, time, other, i)
      none => every other in 0..shards.size { not blocks(shards, settings, time, other, i) }
    }
  }

  mirrors = List.filled_by(shards.size, i => Mirror(shards[i], settings[i]))
  List.filled_by(mirrors.size, i => patch_of(mirrors, i, sun.ray(time)))
}

fn patch_of(mirrors: [Mirror], index: Int, sunlight: Vector) -> Patch? {
  require 0 <= index < mirrors.size
  claim is_thrown_by(mirrors[index].face, mirrors[index].outline, sunlight, result)
  claim match result?.blocker {
    some(i) =>
      0 <= i < mirrors.size and i != index and is_in_the_way(mirrors[i], mirrors[index], sunlight)
    none => every i, other in mirrors {
      i == index or not is_in_the_way(other, mirrors[index], sunlight)
    }
  }

  (face, outline) = (mirrors[index].face, mirrors[index].outline)
  beam = try face.beam(sunlight)
  var lit: List<Polygon> = [outline], blocker: Int? = none
  for i, other in mirrors {
    invariant if blocker is none { lit.size == 1 and identical(lit[0], outline) }
    invariant match blocker {
      some(j) => 0 <= j < i and j != index and is_in_the_way(mirrors[j], mirrors[index], sunlight)
      none => every j in 0..i {
        j == index or not is_in_the_way(mirrors[j], mirrors[index], sunlight)
      }
    }

    if i == index { continue }

    // Another shard can stop the light on its way in, or on its way out.
    if cut_out(edit lit, outline, shadow_on(face, other, sunlight)) { blocker = i }
    if cut_out(edit lit, outline, shadow_on(face, other, beam)) { blocker = i }
  }

  pieces = lit.map(piece => throw(face, piece, beam))
  Patch { whole: throw(face, outline, beam), pieces, blocker }
}

// Takes a shadow out of the lit parts of an outline. Returns whether it fell on the outline.
fn cut_out(edit lit: List<Polygon>, outline: Polygon, shadow: Polygon) -> Bool {
  if outline.overlap(shadow) is none { return false }
  lit = lit.flat_map(piece => piece.without(shadow))
  true
}

// The part of a mirror's plane that `other` hides, when it's seen along `direction`.
fn shadow_on(face: Face, other: Mirror, direction: Vector) -> Polygon {
  in_front = polygon.clip(other.corners(), it => face.height_of(it), (a, b, t) => a.mix(b, t))
  Polygon(in_front.map(corner => face.trace(corner, direction)))
}

// Carries a shape on the glass along the beam to the wall.
pub fn throw(face: Face, shape: Polygon, beam: Vector) -> Polygon {
  claim is_image(face, shape, beam, result)

  Polygon(shape.corners.map(corner => mirror.land(face.place(corner), beam)))
}

// The patches of those shards that throw one.
pub fn thrown(patches: [Patch?]) -> List<Patch> {
  // The claims about brightness count these, so no patch may be lost or counted twice.
  claim every spot: Point {
    result.count(it => it.covers(spot)) == patches.count(it => it?.covers(spot) else false)
  }

  patches.filter_map(patch => patch)
}
