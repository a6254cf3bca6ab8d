// These read the canvas and the match back, and compare them with answers found in another way.
import test_tabs { wait }
import ./helpers/opening { open_saved }
import ./helpers/player { ring_at }
import ./helpers/readouts { color_at, is_lit, matches }
import ./helpers/samples { fresh, light_colors, solved }
import ../rules/game { Game, aim }
import ../rules/space { Point, heading, point }
import ../rules/sun { Time }
import ../rules/tracer

with test_tabs

// It's none near the edge of a patch, where a pixel is a blend. A pixel is about 0.12 across.
fn traced(game: Game, time: Time, spot: Point) -> Int? {
  around = List.filled_by(225, i => spot + point(F64(i % 15 - 7), F64(i / 15 - 7)) * 0.03)
  levels = around.map(it => tracer.brightness_at(game.puzzle.shards, game.settings, time, it))
  if levels.all(level => level == levels[0]) { levels[0] } else { none }
}

test "the color of the wall is the number of patches that rays find there" {
  time = each(sun.at(10, 0), sun.at(10, 20))
  game = solved("Lotus")
  tab = open_saved("Lotus", game)
  tab.type("Time of day", "{time}")
  var seen = Set<Int>()
  for spot in [point(0.0, -11.8), point(0.0, -10.0)]
      + List.filled_by(90, i => point(F64(i % 9 - 4) * 4.1, F64(i / 9) * 3.7 - 18.0)) {
    level = traced(game, time, spot) else continue
    seen.add(level)
    color = color_at(tab, spot)
    if level == 0 { expect color.0 < 100 } else { expect color == light_colors[level - 1] }
  }

  expect seen.has(0) and seen.has(1) and seen.has(2)
  expect seen.has(3) == (time == sun.at(10, 20))
}

// At noon, neither of this level's targets is drawn.
test "each number of patches has its own color, up to a full sill" {
  set_time_limit(120s)
  var game = fresh("Wings")
  middle = point(0.0, 10.0)
  for shard in 0..8 {
    aim(edit game, shard, middle + heading(F64(shard) * 45.0) * 3.0, sun.noon)
  }

  tab = open_saved("Wings", game)
  tab.type("Time of day", "{sun.noon}")

  // The first shard's ring is drawn over the light.
  ring = ring_at(game, 0, game.settings[0], sun.noon).outline
  grid = List.filled_by(6400, i => middle + point(F64(i % 80 - 40), F64(i / 80 - 40)) * 0.3)
  spots = grid.filter(spot => ring.corners.all(it => (it - spot).length() > 2.5))
  for level in 1..=8 {
    found = spots.first_where(it => {
      tracer.brightness_at(game.puzzle.shards, game.settings, sun.noon, it) == level
        and traced(game, sun.noon, it) == level
    })

    expect color_at(tab, found else panic("no spot is that bright")) == light_colors[level - 1]
  }
}

test "the target is paler where it wants two patches" {
  tab = open_saved("Candle", fresh("Candle"))
  (wall, flame, core) = (
    color_at(tab, point(15.0, 15.0)),
    color_at(tab, point(-1.0, 18.0)),
    color_at(tab, point(0.0, 7.0)),
  )
  expect wall.2 + 25 < flame.2 and flame.2 + 25 < core.2
}

// The hull covers 224 square centimeters, the mainsail 224 and the jib 154. So without the jib
// there are 448 of 602, and without either of the others 378.
test "the match is the share of the picture that's lit" {
  var game = solved("Sailboat")
  shard = each(0..3)
  is_jib = (game.home_of(shard, sun.morning)?.patch.whole.area() else 0.0) < 200.0
  aim(edit game, shard, point(0.0, 60.0), sun.at(10, 30))
  expect matches(open_saved("Sailboat", game)) == [if is_jib { "74%" } else { "62%" }]
}

test "each of two pictures has its own match, and its own target at its own hour" {
  var game = solved("Hat trick")
  for shard in 0..game.settings.size {
    if game.home_of(shard, sun.morning)?.time == sun.at(12, 30) {
      aim(edit game, shard, point(0.0, 70.0), sun.at(12, 30))
    }
  }

  expect matches(open_saved("Hat trick", game)) == ["100%", "0%"]

  // The first spot is only in the hat's crown, and the second only in the rabbit's ear.
  tab = open_saved("Hat trick", fresh("Hat trick"))
  (crown, ear) = (point(7.0, 8.0), point(-10.0, 18.0))
  expect color_at(tab, crown).2 > color_at(tab, ear).2 + 25
  tab.click("Rabbit at 12:30")
  wait(1s)
  expect color_at(tab, ear).2 > color_at(tab, crown).2 + 25
}

test "the part of a patch that another shard blocks is dark" {
  var game = solved("Cat")
  time = sun.at(13, 30)
  aim(edit game, 6, point(-25.0, -22.0), time)
  patch = game.patches(time)[6] else panic("the shard throws nothing")
  tab = open_saved("Cat", game)
  var dark_spots = 0
  for i in 0..400 {
    spot = point(-25.0, -22.0) + point(F64(i % 20 - 10), F64(i / 20 - 10))
    if not patch.whole.contains(spot) or traced(game, time, spot) != 0 { continue }
    dark_spots += 1
    expect not is_lit(tab, spot)
  }

  expect dark_spots > 0
}

// The clock's middle is at -21,-34.8, and its face is paler than its hands.
test "the clock on the desk tells the time" {
  tab = open_saved("Kite", fresh("Kite"))
  tab.resize(1280, 800, pixel_ratio: 2.0)
  tab.type("Time of day", "{sun.at(15, 0)}")
  middle = point(-21.0, -34.8)
  expect color_at(tab, middle + point(1.0, 0.0)).0 < 50
    and color_at(tab, middle - point(1.0, 0.0)).0 > 80
  tab.type("Time of day", "{sun.at(12, 45)}")
  expect color_at(tab, middle - point(2.0, 0.0)).0 < 50
    and color_at(tab, middle + point(2.0, 0.0)).0 > 80
}
