// A puzzle that's being played: how each mirror is set, and the moves that change that.
import ./brightness { pass_mark }
import ./light { Mirror, Patch }
import ./mirror { Setting }
import ./puzzle { Puzzle }
import ./space { Point, point }
import ./sun { Time }

// A shard settles into its place once each corner of its patch is this many centimeters from it.
pub const settling_gap = 2.6

// How many centimeters from the frame's middle the patches start, which puts them beside it.
pub const usual_spread = 39.0

// A shard starts at least this many degrees from the spin at which it fits, either way round.
const least_turn = 50

// Each shard is turned this much further than the one before, so that no one turn rights them all.
const turn_step = 97

// `start` is how the mirrors are set before the first move.
pub type Game {
  pub readonly puzzle: Puzzle,
  start: List<Setting>,
  pub readonly settings: List<Setting>,
}
  claim @settings.size == @puzzle.shards.size

pub fn Game.new(take puzzle: Puzzle, spread: F64 = usual_spread) -> Game {
  start = List.filled_by(puzzle.shards.size, i => scattered(puzzle, i, spread))
  Game { puzzle, start, settings: start }
}

// The patches start on either side of the frame, each spun well away from where it fits.
fn scattered(puzzle: Puzzle, index: Int, spread: F64) -> Setting {
  on_left = (puzzle.shards.size + 1) / 2
  (side, row) = if index < on_left { (-1.0, index) } else { (1.0, puzzle.shards.size - 1 - index) }
  spot = point(side * spread, 3.0 + (F64(on_left - 1) / 2.0 - F64(row)) * 40.0 / F64(on_left))
  turn = least_turn + (index * turn_step) % (360 - 2 * least_turn)
  spin = puzzle.solution[index].nudged(spin: turn).spin
  mirror.aim(puzzle.shards[index].pivot, sun.ray(opening_time(puzzle)), spot, spin)
}

pub fn Game.starting_settings(self) -> List<Setting> { @start }

pub fn Game.is_at_start(self) -> Bool { @settings == @start }

pub fn opening_time(puzzle: Puzzle) -> Time { puzzle.pictures.first()?.time else sun.noon }

pub fn Game.set(edit self, index: Int, setting: Setting) {
  require 0 <= index < @settings.size
  claim @settings[index] == setting and identical(@puzzle, old @puzzle)
  claim @start == old @start
  claim every i, before in old @settings { i == index or @settings[i] == before }

  @settings[index] = setting
}

// Settings that were saved for another number of shards are ignored.
pub fn Game.restore(edit self, settings: [Setting]) {
  if settings.size == @settings.size { @settings = settings }
}

pub fn Game.patches(self, time: Time) -> List<Patch?> {
  light.cast(@puzzle.shards, @settings, time)
}

pub fn Game.mirrors(self) -> List<Mirror> {
  List.filled_by(@settings.size, i => Mirror(@puzzle.shards[i], @settings[i]))
}

pub fn Game.matches(self) -> List<Int> { @puzzle.matches(@settings) }

pub fn is_won(matches: [Int]) -> Bool {
  claim result == (matches.size > 0 and every percent in matches { percent >= 98 })

  not matches.is_empty() and matches.all(percent => percent >= pass_mark)
}

// A shard's place: where its patch belongs, and when. A shard that's in place is at home.
pub data Home { time: Time, patch: Patch }

// A shard has a place in each picture that it serves. This is the one whose hour is nearest to
// `time`, and the earlier on a tie.
pub fn Game.home_of(self, index: Int, time: Time) -> Home? {
  require 0 <= index < @settings.size

  // It's where the solution puts this shard's patch, in a picture that the shard serves.
  claim if result is some(home) {
    any picture in @puzzle.pictures {
      picture.time == home.time and identical(@puzzle.parts_of(picture)[index], some(home.patch))
    }
  }

  // No picture that it serves is nearer, or as near and earlier.
  claim every picture in @puzzle.pictures {
    if @puzzle.parts_of(picture)[index] is not none {
      result is some(home) and is_preferred(home.time, picture.time, time)
    }
  }

  var nearest: Home? = none
  for picture in @puzzle.pictures {
    patch = @puzzle.parts_of(picture)[index] else continue
    if nearest is some(home) and not is_nearer(picture.time, home.time, time) { continue }
    nearest = Home { time: picture.time, patch }
  }

  nearest
}

spec fn is_preferred(hour: Time, other: Time, time: Time) -> Bool {
  (away, other_away) = ((hour - time).abs(), (other - time).abs())
  away < other_away or (away == other_away and hour <= other)
}

fn is_nearer(hour: Time, other: Time, time: Time) -> Bool {
  ((hour - time).abs(), hour) < ((other - time).abs(), other)
}

pub fn Game.is_home(self, index: Int) -> Bool {
  not @puzzle.pictures.is_empty() and @settings[index] == @puzzle.solution[index]
}

// How far a shard's patch is from where it belongs, at the nearest hour when it's needed.
pub fn Game.gap_of(self, index: Int, time: Time) -> F64 {
  home = @home_of(index, time) else return F64.infinity()
  patch = @patches(home.time)[index] else return F64.infinity()
  patch.whole.gap_to(home.patch.whole)
}

// Lets a shard that's all but right slip into its place, as a jigsaw piece does. Returns whether it
// did.
pub fn Game.settle(edit self, index: Int, time: Time) -> Bool {
  require 0 <= index < @settings.size
  claim result == (old @gap_of(index, time) <= settling_gap) and identical(@puzzle, old @puzzle)
  claim @start == old @start
  claim @settings[index] == if result { @puzzle.solution[index] } else { old @settings[index] }
  claim every i, before in old @settings { i == index or @settings[i] == before }

  if not (@gap_of(index, time) <= settling_gap) { return false }
  @settings[index] = @puzzle.solution[index]
  true
}
