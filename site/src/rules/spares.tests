import random
import ../camera { Camera }
import ./game { Game, aim }
import ./gift { Gift }
import ./puzzle

const studio = gift.studio()

fn read_gift(code: Str) -> Gift { Gift.read(code) else panic("the link is refused") }

fn filled(present: Gift) -> Game {
  var sill = Game(studio)
  sill.restore(fill_in(studio.shards, present.used(), present.time))
  sill
}

// The middles of the spares' patches that are beside the frame, and in view on a small phone.
fn middles_beside(sill: Game, present: Gift) -> List<Point> {
  var middles = List<Point>()
  for i, found in sill.patches(present.time) {
    middle = found?.whole.center() else continue
    is_beside = middle.x.abs() > 30.0 and Camera(360.0, 374.0).keep_in_view(middle) == middle
    if present.settings[i] is none and is_beside { middles.push(middle) }
  }

  middles
}

// A maker may leave the spares at any setting that doesn't block the picture.
fn made_gift(seed: u32, time: Time) -> Gift {
  var rng = random.new(seed), sill = Game(studio)
  share = 1 + rng.below(7)
  loop {
    for i in 0..7 {
      (tilt, lean) = (rng.below(14001) - 7000, rng.below(14001) - 7000)
      sill.set(i, Setting { tilt, lean, spin: rng.below(360) })
      spot = point(rng.float() - 0.5, rng.float() - 0.5) * point(60.0, 48.0)
      if rng.below(7) < share { aim(edit sill, i, spot, time) }
    }

    present = Gift.of(sill, time) catch _ { continue }
    if present.settings.any(setting => setting is not none) { return present }
  }
}

test "with the spares set, the studio gives the link that was sent" (seed: u32, time: Time) {
  set_time_limit(120s)
  present = made_gift(seed, time)
  expect Gift.of(filled(present), time) == present
}

test "all day, each spare is beside the frame, whole, apart from the rest and out of the picture" {
  set_time_limit(120s)
  (time, shard) = (sun.morning + each(0..=8) * 3600, each(0..7))
  var maker = Game(studio), settings = List<Setting?>.filled(7, none)
  aim(edit maker, shard, point(0.0, 15.0), time)
  settings[shard] = maker.settings[shard]
  present = Gift { time, settings }
  sill = filled(present)
  expect Gift.of(sill, time) == present and present.left_out(sill).is_empty()
  expect sill.patches(time).all(patch => patch?.blocker is none)

  // At 8:00 the second shard blocks the first from anywhere in view, and has to be turned away.
  middles = middles_beside(sill, present)
  expect middles.size == if (time, shard) == (sun.morning, 0) { 5 } else { 6 }
  for i, middle in middles {
    expect middles[..i].all(other => (other - middle).length() > 8.0)
  }
}

test "a spare that would block the picture from beside the frame is turned further away" {
  present = read_gift(
    each(
      "43200_-1075.2434.112_x_x_x_x_x_x",
      "28800_-3322.5259.5_x_x_-2804.3392.256_x_-3199.2189.71_-2928.1968.129",
      "57600_-3116.-1432.117_-2199.-2788.140_-3316.-2331.343_-3526.-4024.117_x_x_-3326.-5736.183",
    )
  )
  sill = filled(present)
  expect Gift.of(sill, present.time) == present and present.left_out(sill).is_empty()
  expect middles_beside(sill, present).size == present.settings.count(it => it is none) - 1
}

test "a spare that blocks an edited link's picture however it's turned stays beside the frame" {
  present = read_gift("28800_-3445.5815.0_x_-3949.4793.0_x_-3949.2760.0_x_-3445.1484.0")
  sill = filled(present)
  expect Gift.of(sill, present.time) fails puzzle.Flaw.blocked
  expect middles_beside(sill, present).size == 3
}

test "a shard that an edited link aims outside the frame is a spare" {
  plain = read_gift("43200_x_x_x_-900.0.30_x_x_x")
  expect filled(read_gift("43200_7000.0.0_x_x_-900.0.30_x_x_x")).settings == filled(plain).settings
}
