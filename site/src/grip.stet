// What a pointer takes hold of, and how moving it then turns a shard.
import ./camera { Camera }
import ./layout {
  Tag, glass_of, knob_radius, middle_of_number, number_radius, ring_of, sill_number_of,
}
import ./rules/game { Game }
import ./rules/mirror { Face, Setting }
import ./rules/space { Point, degrees_of, point, vector }
import ./rules/sun { Time }

// Each offset is from the pointer to what it holds, so that nothing jumps when it's picked up.
pub type Hold = aiming(offset: Point) | spinning(offset: F64)
pub data Grip { shard: Int, hold: Hold }

// The game as the player sees it just now.
pub data Sight { game: Game, time: Time, camera: Camera }

// `ringed` is the shard whose ring shows, and `tags` are the patches' numbers, with the top one
// last. `reach` is how many pixels a press may miss a handle by.
pub fn Sight.grip_at(self, pixel: Point, ringed: Int?, tags: [Tag], reach: F64) -> Grip? {
  ring = if ringed is some(shard) { ring_of(@game.mirrors()[shard], @time) } else { none }
  is_on_knob = ring is some(it) and @is_within(pixel, it.knob, knob_radius)
  if is_on_knob { return @spin_grip(try ringed, pixel) }
  if @number_at(pixel, tags) is some(shard) { return @aim_grip(shard, pixel) }
  if @sill_number_at(pixel) is some(shard) { return @sill_grip(shard, pixel) }
  if ring is some(it) and @is_within(pixel, it.knob, reach) { return @spin_grip(try ringed, pixel) }
  if @patch_at(pixel) is some(shard) { return @aim_grip(shard, pixel) }
  if @shard_at(pixel, reach) is some(shard) { return @sill_grip(shard, pixel) }
  is_on_rim = (try ring).outline.corners.any(spot => @is_within(pixel, spot, reach * 0.7))
  if is_on_rim { @spin_grip(try ringed, pixel) } else { none }
}

fn Sight.is_within(self, pixel: Point, spot: Point, reach: F64) -> Bool {
  (@camera.from_wall(spot) - pixel).length() <= reach
}

fn is_on_number(pixel: Point, near: Point) -> Bool {
  (middle_of_number(near) - pixel).length() <= number_radius
}

fn Sight.number_at(self, pixel: Point, tags: [Tag]) -> Int? {
  tags.last_where(tag => is_on_number(pixel, @camera.from_wall(tag.spot)))?.shard
}

fn Sight.sill_number_at(self, pixel: Point) -> Int? {
  @game.mirrors().find_last_where(glass => is_on_number(pixel, sill_number_of(@camera, glass)))
}

// Where patches overlap it's the smallest, which couldn't be picked up otherwise.
fn Sight.patch_at(self, pixel: Point) -> Int? {
  spot = @camera.to_wall(pixel)
  if spot.y < camera.desk_level { return none }
  var under = List<(Int, F64)>()
  for i, found in @game.patches(@time) {
    if found is some(patch) and patch.whole.contains(spot) { under.push((i, patch.whole.area())) }
  }

  under.min_by(it => it.1).map(it => it.0)
}

fn Sight.shard_at(self, pixel: Point, reach: F64) -> Int? {
  var near = List<(Int, F64)>()
  for i, glass in @game.mirrors() {
    distance = (@camera.from_sill(glass.face.pivot) - pixel).length()
    is_near = distance <= reach + 6.0 * @camera.sill_scale
    if is_near or glass_of(@camera, glass).contains(pixel) { near.push((i, distance)) }
  }

  near.min_by(it => it.1).map(it => it.0)
}

// The spot that a shard is aimed at.
pub fn Sight.spot_of(self, shard: Int) -> Point? {
  ring_of(@game.mirrors()[shard], @time).map(ring => ring.center)
}

pub fn Sight.is_in_view(self, shard: Int) -> Bool {
  spot = @spot_of(shard) else return false
  (@camera.keep_in_view(spot) - spot).length() < 1.0
}

fn Sight.aim_grip(self, shard: Int, pixel: Point) -> Grip? {
  Grip { shard, hold: :aiming((try @spot_of(shard)) - @camera.to_wall(pixel)) }
}

// Dragging a shard moves its patch alongside. If the patch is out of sight, it comes to the
// pointer.
fn Sight.sill_grip(self, shard: Int, pixel: Point) -> Grip? {
  if @is_in_view(shard) { return @aim_grip(shard, pixel) }
  Grip { shard, hold: :aiming(point(0.0, 0.0)) }
}

fn Sight.spin_grip(self, shard: Int, pixel: Point) -> Grip? {
  Grip { shard, hold: :spinning(F64(@game.settings[shard].spin) - (try @bearing_of(shard, pixel))) }
}

// The pointer's angle about the pivot, measured on the glass, so that the knob stays under it.
fn Sight.bearing_of(self, shard: Int, pixel: Point) -> F64? {
  face = Face(@game.puzzle.shards[shard].pivot, Setting { ..@game.settings[shard], spin: 0 })
  spot = @camera.to_wall(pixel)
  degrees_of(face.trace(vector(spot.x, spot.y, 0.0), try face.beam(sun.ray(@time))))
}

// The setting that aims a shard as near to `spot` as can be seen.
pub fn Sight.aimed_at(self, shard: Int, spot: Point) -> Setting {
  pivot = @game.puzzle.shards[shard].pivot
  mirror.aim(pivot, sun.ray(@time), @camera.keep_in_view(spot), @game.settings[shard].spin)
}

// The held shard's setting once the pointer has moved to `pixel`.
pub fn Sight.dragged(self, grip: Grip, pixel: Point) -> Setting {
  setting = @game.settings[grip.shard]
  match grip.hold {
    :aiming(offset) => @aimed_at(grip.shard, @camera.to_wall(pixel) + offset)
    :spinning(offset) => {
      bearing = @bearing_of(grip.shard, pixel) else return setting
      Setting {
        ..setting,
        spin: (bearing + offset).round().to_int_clamped(-720, 720).floor_mod(360),
      }
    }
  }
}
