import fnv
import ./endless/id { Grade, Id }
import ./endless/maker
import ./gift { Gift }
import ./levels
import ./mirror { Shard }
import ./polygon
import ./puzzle { Request }
import ./sill

// Tilts a shard so that the light from its pivot falls on `spot` at that time. Tests in other files
// use this too.
pub fn aim(edit game: Game, index: Int, spot: Point, time: Time) {
  pivot = game.puzzle.shards[index].pivot
  game.set(index, mirror.aim(pivot, sun.ray(time), spot, game.settings[index].spin))
}

fn level(number: Int) -> Game { levels.all[number].game() }

test "every level starts far from solved, with each patch whole and off to one side" {
  number = each(0..levels.all.size)
  game = level(number)
  expect game.matches().all(percent => percent < 15)
  for i, found in game.patches(opening_time(game.puzzle)) {
    patch = found else panic("a shard starts with no patch")
    expect not patch.is_blocked() and not game.is_home(i)
    expect patch.whole.center().x.abs().is_near(if number == 0 { 28.0 } else { 39.0 }, 0.1)
      and (patch.whole.center().y - 3.0).abs() < 16.0
  }
}

// Saved mirrors are compared with these to tell whether the studio has a picture to lose.
test "each puzzle starts as it always has" {
  sent = Gift.read("43200_x_x_-1258.900.120_-900.0.30_x_x_x") else panic("the code is damaged")
  others = [gift.studio(), sent.puzzle()]
    + Grade.all.map(grade => maker.puzzle_of(Id { grade, number: 1 }))
  var hash: u64 = 0
  for game in List.filled_by(levels.all.size, level) + others.map(puzzle => Game(puzzle)) {
    for it in game.settings {
      hash = fnv.hash_64("{it.tilt}.{it.lean}.{it.spin};".bytes, earlier: hash)
    }
  }

  expect hash.hex(16) == "a341f54459936976"
}

test "a sent puzzle of one shard starts beside the frame, and not where Kite does" {
  present = Gift.read("43200_x_x_x_-900.0.30_x_x_x") else panic("the code is damaged")
  patch = Game(present.puzzle()).patches(sun.noon)[0] else panic("no patch")
  expect (patch.whole.center() - point(-39.0, 3.0)).length() < 0.1
}

test "Kite can't be won from its start by a spin alone, or by an aim alone" {
  (start, time) = (level(0), sun.at(11, 0))
  var game = copy start
  for spin in 0..360 {
    game.set(0, start.settings[0].nudged(spin: spin))
    expect not game.settle(0, sun.morning) and not is_won(game.matches())
  }

  game.restore(start.settings)
  for i in 0..441 {
    aim(edit game, 0, point(F64(i % 21 - 10), F64(i / 21 - 8)), time)
    expect not game.settle(0, sun.morning) and not is_won(game.matches())
  }
}

test "every level is won by aiming and spinning each shard roughly, and not before the last" {
  var game = level(each(0..levels.all.size))
  for i in 0..game.settings.size {
    expect not is_won(game.matches())
    home = game.home_of(i, sun.morning) else panic("a shard is in no picture")
    game.set(i, game.puzzle.solution[i].nudged(spin: 3))
    aim(edit game, i, home.patch.whole.center() + point(0.5, -0.5), home.time)
    expect not game.is_home(i) and game.settle(i, sun.morning) and game.is_home(i)
  }

  expect is_won(game.matches()) and game.matches().all(percent => percent == 100)
}

test "a patch doesn't settle from 3 centimeters away, or when it's turned the wrong way" {
  var game = level(0)
  home = game.home_of(0, sun.morning) else panic("the kite has no home")
  game.set(0, game.puzzle.solution[0].nudged(spin: 180))
  expect not game.settle(0, sun.morning)
  game.set(0, game.puzzle.solution[0])
  aim(edit game, 0, home.patch.whole.center() + point(3.0, 0.0), home.time)
  expect not game.settle(0, sun.morning)
}

test "half an hour scatters a picture, and doesn't just slide it along" {
  var game = level(each(1..levels.all.size))
  game.restore(game.puzzle.solution)
  time = opening_time(game.puzzle)
  (before, after) = (light.thrown(game.patches(time)), light.thrown(game.patches(time + 1800)))
  drifts = List.filled_by(before.size, i => after[i].whole.center() - before[i].whole.center())
  expect drifts.all(drift => drift.length() > 5.0)
  expect drifts.any(drift => (drift - drifts[0]).length() > 5.0)
}

test "settings for another number of shards aren't restored" {
  var game = level(1)
  game.restore([Setting {}])
  expect game.settings == level(1).settings
}

test "no level is won with a shard that's plainly spun the wrong way" {
  var game = level(each(0..levels.all.size))
  for i, right in copy game.puzzle.solution {
    for turn in 30..360 by 30 {
      game.restore(copy game.puzzle.solution)
      game.set(i, right.nudged(spin: turn))
      expect game.gap_of(i, sun.morning) <= 2.0 * settling_gap or not is_won(game.matches())
    }
  }
}

const early = sun.noon
const late = sun.at(12, 40)

// The sun carries these patches to the right. The first stays in the frame, the second leaves it,
// and the third comes into it.
fn two_hours() -> Game {
  shards = List.filled_by(3, seat => Shard {
    pivot: sill.pivot(seat, 3),
    outline: polygon.rectangle(-3.0, -3.0, 3.0, 3.0),
  })

  spots = [point(-10.0, 5.0), point(24.0, 5.0), point(-38.0, -5.0)]
  solution = List.filled_by(3, i => mirror.aim(shards[i].pivot, sun.ray(early), spots[i], 0))
  Game(Puzzle(shards, solution, [early, late].map(time => Request { name: "Squares", time })))
}

test "a shard's place is in the nearest picture that it serves, and the earlier on a tie" {
  game = two_hours()
  halfway = sun.at(12, 20)
  for time in [sun.morning, early, halfway, halfway + 1, late, sun.evening] {
    expect game.home_of(0, time)?.time == if time <= halfway { early } else { late }
    expect game.home_of(1, time)?.time == early and game.home_of(2, time)?.time == late
  }
}

test "a shard that serves two pictures settles by its gap in the nearest, and is then in both" {
  start = two_hours()
  var verdicts = Set<(Bool, Bool)>()
  for i in 0..1681 {
    setting = start.puzzle.solution[0].nudged(tilt: (i % 41 - 20) * 4, lean: (i / 41 - 20) * 4)
    settled = [early, late].map(time => {
      var game = copy start
      game.set(0, setting)
      patch = game.patches(time)[0] else panic("the shard throws nothing")
      place = light.cast(game.puzzle.shards, game.puzzle.solution, time)[0] else panic("no place")
      expect game.settle(0, time) == (patch.whole.gap_to(place.whole) <= 2.6)
      game.gap_of(0, early) == 0.0 and game.gap_of(0, late) == 0.0
    })

    verdicts.add((settled[0], settled[1]))
  }

  expect verdicts.has((true, false)) and verdicts.has((false, true))
}
