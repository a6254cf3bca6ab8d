// Which numbers and handles lie over the room, and in what order. The painter goes up one stack of
// them and a press goes down it, so what's drawn on top is what's taken.
import ./camera { Camera, desk_level }
import ./layout { Ring, middle_of_number, ring_of, sill_number_of }
import ./rules/brightness
import ./rules/game { Game }
import ./rules/light { Mirror, Patch }
import ./rules/space { Point }
import ./rules/sun { Time }

// A shard's number, at a spot on the wall.
pub data Tag { shard: Int, spot: Point }

// The ring is the selected shard's, and the last tag is the top one.
pub data Overlay { selected: Int, ring: Ring? = none, tags: List<Tag> = [] }

// `patches` are the game's at `time`.
pub fn Overlay.new(
  game: Game,
  time: Time,
  patches: [Patch?],
  selected: Int,
  is_won: Bool,
  is_clock_moving: Bool,
) -> Overlay {
  if is_clock_moving { return Overlay { selected } }
  Overlay {
    selected,
    // On a shard that's in place, a ring would only clutter the picture.
    ring: if game.is_home(selected) { none } else { ring_of(game.mirrors()[selected], time) },
    tags: if is_won { [] } else { tags_of(game, patches) },
  }
}

// A patch that's part of the picture has no number, and nor has one that's behind the desk. The
// smallest comes last, so that in a pile the number on top is that of the patch that a press takes.
fn tags_of(game: Game, patches: [Patch?]) -> List<Tag> {
  is_studio = game.puzzle.pictures.is_empty()
  var found = List<(Tag, F64)>()
  for shard, thrown in patches {
    patch = thrown else continue
    spot = patch.whole.center()
    is_in_picture = if is_studio {
      not patch.is_blocked() and brightness.frame().contains(spot)
    } else {
      game.is_home(shard)
    }

    if not is_in_picture and spot.y >= desk_level {
      found.push((Tag { shard, spot }, patch.whole.area()))
    }
  }

  found.sorted_by(it => -it.1).map(it => it.0)
}

// A number or the knob is a disc, whose middle is in pixels. `outlines` stands for the ring, a hint
// and the effects, which take no press from what's under them.
pub type Layer =
  | sill_number(shard: Int, middle: Point)
  | outlines
  | patch_number(shard: Int, middle: Point)
  | knob(shard: Int, middle: Point)

// This goes from the bottom up. No line crosses a patch's number, and no number hides the knob.
pub fn Overlay.stack(self, camera: Camera, mirrors: [Mirror]) -> List<Layer> {
  var layers = List<Layer>()
  for shard, glass in mirrors {
    layers.push(:sill_number(shard, middle_of_number(sill_number_of(camera, glass))))
  }

  layers.push(:outlines)
  for tag in @tags {
    layers.push(:patch_number(tag.shard, middle_of_number(camera.from_wall(tag.spot))))
  }

  if @ring is some(ring) { layers.push(:knob(@selected, camera.from_wall(ring.knob))) }
  layers
}
