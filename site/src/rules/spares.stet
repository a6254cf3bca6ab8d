// Where the studio's shards go when a sent picture doesn't use them. A shard that's simply aimed
// beside the frame may block the picture, so its spot and its spin are searched for.
import ./brightness
import ./light
import ./mirror { Setting, Shard, max_slope }
import ./space { Point, point }
import ./sun { Time }

// These are in view on any screen, and the first six leave the patches most room.
const spots: List<Point> = down_and_up([18.0, 0.0, -18.0]) + down_and_up([27.0, 9.0, -9.0, -27.0])

fn down_and_up(heights: [F64]) -> List<Point> {
  heights.map(y => point(-42.0, y)) + heights.reversed().map(y => point(42.0, y))
}

// Gives a setting to each shard that has none in `picture`.
pub fn fill_in(shards: [Shard], picture: [Setting?], time: Time) -> List<Setting> {
  require picture.size == shards.size
  claim result.size == shards.size
  claim every i, found in picture { found is none or found == result[i] }

  var search = Search { time }
  for i, found in picture {
    if found is some(setting) { search.picture.push((shards[i], setting)) }
  }

  var settings = List<Setting>()
  for i, found in picture { settings.push(found else search.place(shards[i])) }
  settings
}

// Each spot takes one patch, so that no number hides another.
type Search {
  time: Time,
  picture: List<(Shard, Setting)> = [],
  spares: List<(Shard, Setting)> = [],
  free_spots: List<Point> = spots,
}

fn Search.place(edit self, shard: Shard) -> Setting {
  best = @best_beside(shard)
  away = if best.faults.blocks_picture { @turned_away(shard) } else { none }
  if away is none { @free_spots.retain(spot => spot != best.spot) }
  setting = away else best.setting
  @spares.push((shard, setting))
  setting
}

// The worst fault comes first, so that the lesser of two is the one to choose.
data Faults { blocks_picture: Bool = false, lights_frame: Bool = false, blocked_count: Int = 0 }
Faults is Ordered

data Choice { spot: Point, setting: Setting, faults: Faults }

fn Search.best_beside(self, shard: Shard) -> Choice {
  var choices = List<Choice>()
  for spot in @free_spots {
    for spin in 0..360 by 30 {
      setting = mirror.aim(shard.pivot, sun.ray(@time), spot, spin)
      choice = Choice { spot, setting, faults: @faults_of(shard, setting, @spares) }
      if choice.faults == Faults {} { return choice }
      choices.push(choice)
    }
  }

  choices.min_by(it => it.faults) else panic("there are more shards than spots")
}

// Now and then a shard blocks the picture wherever it's aimed beside the frame, and has to be
// turned further. It can still be dragged up from the sill.
fn Search.turned_away(self, shard: Shard) -> Setting? {
  for tilt in -max_slope..=max_slope by 1000 {
    for lean in -max_slope..=max_slope by 1000 {
      for spin in 0..360 by 30 {
        setting = Setting { tilt, lean, spin }
        faults = @faults_of(shard, setting, [])
        if not faults.blocks_picture and not faults.lights_frame { return setting }
      }
    }
  }

  none
}

// The shard comes last, since that's the one that's blamed when several block a patch.
fn Search.faults_of(self, shard: Shard, setting: Setting, others: [(Shard, Setting)]) -> Faults {
  sill = @picture + others + [(shard, setting)]
  patches = light.cast(sill.map(it => it.0), sill.map(it => it.1), @time)
  own = sill.size - 1
  Faults {
    blocks_picture: patches[..@picture.size].any(it => it?.blocker == own),
    lights_frame: patches[own]?.whole.overlap(brightness.frame()) is not none,
    blocked_count: patches.count(it => it?.blocker is not none),
  }
}
