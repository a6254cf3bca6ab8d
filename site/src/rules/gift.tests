import random
import ./game { aim }
import ./space { point }

test "a code reads back as the gift that it came from" (time: Time, settings: [Setting?; 7]) {
  gift = Gift { time, settings }
  expect Gift.read(gift.code()) == gift
}

test "a damaged code is refused" {
  expect Gift.read("43200_-950.120.45_x_x_x_x_x_x") is not none
  code = each(
    "",
    "43200_-950.120.45_x_x_x_x_x",
    "43200_-950.120_x_x_x_x_x_x",
    "43200_-950.120.360_x_x_x_x_x_x",
    "43200_-7001.120.45_x_x_x_x_x_x",
    "3600_-950.120.45_x_x_x_x_x_x",
    "99999999999999999999_x_x_x_x_x_x_x",
  )
  expect Gift.read(code) is none
}

test "a gift leaves out the shards that are aimed outside the frame" {
  var sill = Game(studio())
  expect Gift.of(sill, sun.noon).puzzle() fails Flaw.dark
  aim(edit sill, 2, point(0.0, 0.0), sun.noon)
  made = Gift.of(sill, sun.noon).puzzle()
  expect made.shards == [sill.puzzle.shards[2]] and made.solution == [sill.settings[2]]
}

test "a friend can win any gift by aiming and spinning, and starts unsolved" (
  seed: u32,
  time: Time,
) {
  var rng = random.new(seed), sill = Game(studio())
  for i in 0..7 {
    sill.set(i, Setting { spin: rng.below(360) })
    aim(edit sill, i, point(rng.float() - 0.5, rng.float() - 0.3) * 70.0, time)
  }

  var friend = Game(Gift.of(sill, time).puzzle() catch _ { return })
  expect not game.is_won(friend.matches())
  for i, right in copy friend.puzzle.solution {
    friend.set(i, Setting { spin: right.spin })
    aim(
      edit friend,
      i,
      friend.home_of(i, sun.morning)?.patch.whole.center() else panic("a shard has no place"),
      time,
    )
    expect friend.settle(i, sun.morning)
  }

  expect friend.matches() == [100]
}

// A studio in which about half of the shards have been aimed at the frame, or just beside it.
fn half_aimed(seed: u32, time: Time) -> Game {
  var rng = random.new(seed), sill = Game(studio())
  for i in 0..7 {
    if rng.below(2) == 0 { continue }
    sill.set(i, Setting { spin: rng.below(360) })
    aim(edit sill, i, point(rng.float() - 0.5, rng.float() - 0.5) * point(70.0, 58.0), time)
  }

  sill
}

test "a link's target is the light that its maker saw from the shards that it uses" (
  seed: u32,
  time: Time,
) {
  set_time_limit(120s)
  sill = half_aimed(seed, time)
  present = Gift.of(sill, time) catch _ { return }
  sent = (Gift.read(present.code()) else panic("the link is refused")).puzzle() catch _ { return }

  var seen = List<light.Patch>()
  for i, found in sill.patches(time) {
    if present.settings[i] is not none and found is some(patch) { seen.push(patch) }
  }

  expect brightness.match_percent(brightness.measure(seen), sent.pictures[0].target) == 100
}

// If this fails, links that people have already sent show another picture.
test "the studio's shards haven't changed" {
  expect studio().solution.map(it => it.spin) == [48, 61, 234, 240, 101, 269, 46]
  expect studio().shards.map(it => it.outline.area().to_fixed(1)).join(" ")
    == "130.1 180.9 145.8 150.5 139.9 122.8 110.5"
}

// These stand for links that people have already sent. There's one for each shard.
test "a link shows the picture that it always has" {
  (code, corners) = each(
    ("32400_-1879.5021.20_x_x_x_x_x_x", "21.21,-5.54 -0.24,1.96 6.05,-14.39"),
    ("36000_x_-971.3873.70_x_x_x_x_x", "-3.83,-8.31 8.50,-13.06 17.13,2.14 0.31,2.91"),
    ("39600_x_x_-1258.2005.120_x_x_x_x", "14.93,-4.74 5.43,3.53 -7.14,-1.12 -5.17,-5.83"),
    ("43200_x_x_x_-832.0.170_x_x_x", "12.76,3.64 -4.66,5.24 -8.85,-4.17 -2.62,-6.94"),
    ("46800_x_x_x_x_-1175.-1961.220_x_x", "-6.09,8.93 -11.96,-4.13 8.98,1.15"),
    ("50400_x_x_x_x_x_-812.-3710.270_x", "1.00,-8.40 -3.97,14.77 -15.04,5.70"),
    ("54000_x_x_x_x_x_x_-1640.-4821.320", "6.51,3.59 -18.67,13.34 -14.85,1.09"),
  )
  sent = (Gift.read(code) else panic("the link is refused")).puzzle()
  [patch] = light.thrown(sent.parts_of(sent.pictures[0])) else panic("not one patch")
  expect patch.whole.gap_to(cutting.read_shape(corners)) < 0.01
}
