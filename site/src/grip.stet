// What a pointer takes hold of, and how moving it then turns a shard.
import ./camera { Camera }
import ./layout { glass_of, knob_radius, number_radius, ring_of }
import ./overlay { Overlay }
import ./rules/game { Game }
import ./rules/mirror { Face, Setting }
import ./rules/space { Point, degrees_of, point, vector }
import ./rules/sun { Time }

// Each offset is from the pointer to what it holds, so that nothing jumps when it's picked up.
pub type Hold = aiming(offset: Point) | spinning(offset: F64)
pub data Grip { shard: Int, hold: Hold }

// The game as the player sees it just now.
pub data Sight { game: Game, time: Time, camera: Camera }

// What a press is meant for. Each holds the shard's number.
type Target = knob(Int) | patch(Int) | glass(Int)

// A disc that's pressed just where it's drawn comes before anything that's only near, or under it.
// `reach` is how many pixels a press may otherwise miss by.
pub fn Sight.grip_at(self, pixel: Point, overlay: Overlay, reach: F64) -> Grip? {
  match try (@disc_at(pixel, overlay) else @target_near(pixel, overlay, reach)) {
    :knob(shard) => @spin_grip(shard, pixel)
    :patch(shard) => @aim_grip(shard, pixel)
    :glass(shard) => @sill_grip(shard, pixel)
  }
}

fn Sight.disc_at(self, pixel: Point, overlay: Overlay) -> Target? {
  for layer in reverse overlay.stack(@camera, @game.mirrors()) {
    (target, middle, radius) = match layer {
      :sill_number(shard, at) => (Target.glass(shard), at, number_radius)
      :outlines => continue
      :patch_number(shard, at) => (Target.patch(shard), at, number_radius)
      :knob(shard, at) => (Target.knob(shard), at, knob_radius)
    }

    if (middle - pixel).length() <= radius { return target }
  }

  none
}

// The knob often lies on a patch, so a press just beside it has to come first, or a finger would
// aim when it meant to spin. The rest of the ring spins too, but only where there's nothing else.
fn Sight.target_near(self, pixel: Point, overlay: Overlay, reach: F64) -> Target? {
  if overlay.ring is some(ring) and @is_within(pixel, ring.knob, reach) {
    return :knob(overlay.selected)
  }

  if @patch_at(pixel) is some(shard) { return :patch(shard) }
  if @shard_at(pixel, reach) is some(shard) { return :glass(shard) }
  is_on_rim = (try overlay.ring).outline.corners.any(spot => @is_within(pixel, spot, reach * 0.7))
  if is_on_rim { :knob(overlay.selected) } else { none }
}

fn Sight.is_within(self, pixel: Point, spot: Point, reach: F64) -> Bool {
  (@camera.from_wall(spot) - pixel).length() <= reach
}

// Where patches overlap it's the smallest, which couldn't be picked up otherwise.
fn Sight.patch_at(self, pixel: Point) -> Int? {
  spot = @camera.to_wall(pixel)
  if spot.y < camera.desk_level { return none }
  var under = List<(Int, F64)>()
  for i, found in @game.patches(@time) {
    if found is some(patch) and patch.whole.contains(spot) { under.push((i, patch.whole.area())) }
  }

  under.min_by(it => it.1).map(it => it.0)
}

fn Sight.shard_at(self, pixel: Point, reach: F64) -> Int? {
  var near = List<(Int, F64)>()
  for i, glass in @game.mirrors() {
    distance = (@camera.from_sill(glass.face.pivot) - pixel).length()
    is_near = distance <= reach + 6.0 * @camera.sill_scale
    if is_near or glass_of(@camera, glass).contains(pixel) { near.push((i, distance)) }
  }

  near.min_by(it => it.1).map(it => it.0)
}

// The spot that a shard is aimed at.
pub fn Sight.spot_of(self, shard: Int) -> Point? {
  ring_of(@game.mirrors()[shard], @time).map(ring => ring.center)
}

pub fn Sight.is_in_view(self, shard: Int) -> Bool {
  spot = @spot_of(shard) else return false
  (@camera.keep_in_view(spot) - spot).length() < 1.0
}

fn Sight.aim_grip(self, shard: Int, pixel: Point) -> Grip? {
  Grip { shard, hold: :aiming((try @spot_of(shard)) - @camera.to_wall(pixel)) }
}

// Dragging a shard moves its patch alongside. If the patch is out of sight, it comes to the
// pointer.
fn Sight.sill_grip(self, shard: Int, pixel: Point) -> Grip? {
  if @is_in_view(shard) { return @aim_grip(shard, pixel) }
  Grip { shard, hold: :aiming(point(0.0, 0.0)) }
}

fn Sight.spin_grip(self, shard: Int, pixel: Point) -> Grip? {
  Grip { shard, hold: :spinning(F64(@game.settings[shard].spin) - (try @bearing_of(shard, pixel))) }
}

// The pointer's angle about the pivot, measured on the glass, so that the knob stays under it.
fn Sight.bearing_of(self, shard: Int, pixel: Point) -> F64? {
  face = Face(@game.puzzle.shards[shard].pivot, Setting { ..@game.settings[shard], spin: 0 })
  spot = @camera.to_wall(pixel)
  degrees_of(face.trace(vector(spot.x, spot.y, 0.0), try face.beam(sun.ray(@time))))
}

// The setting that aims a shard as near to `spot` as can be seen.
pub fn Sight.aimed_at(self, shard: Int, spot: Point) -> Setting {
  pivot = @game.puzzle.shards[shard].pivot
  mirror.aim(pivot, sun.ray(@time), @camera.keep_in_view(spot), @game.settings[shard].spin)
}

// The held shard's setting once the pointer has moved to `pixel`.
pub fn Sight.dragged(self, grip: Grip, pixel: Point) -> Setting {
  setting = @game.settings[grip.shard]
  match grip.hold {
    :aiming(offset) => @aimed_at(grip.shard, @camera.to_wall(pixel) + offset)
    :spinning(offset) => {
      bearing = @bearing_of(grip.shard, pixel) else return setting
      Setting {
        ..setting,
        spin: (bearing + offset).round().to_int_clamped(-720, 720).floor_mod(360),
      }
    }
  }
}
