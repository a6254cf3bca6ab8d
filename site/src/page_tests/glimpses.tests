// These read the small views on the pictures' buttons.
import test_tabs { css, wait }
import ./helpers/opening { choose, open_level, open_saved }
import ./helpers/readouts { glimpse, glimpse_color }
import ./helpers/samples { fresh, light_colors }
import ../rules/game { Game, aim }
import ../rules/mirror { Setting }
import ../rules/space { Point, point }
import ../rules/sun { Time }
import ../rules/tracer

with test_tabs

const dark = (24, 26, 40)
const target_colors = [dark, (59, 64, 82), (86, 93, 115)]

// How many patches there are at a spot, and how many are wanted. It's none near an edge of either,
// where a pixel is a blend or has the target's outline. A pixel is about 0.7 across.
fn traced(game: Game, time: Time, spot: Point) -> (Int, Int)? {
  around = List.filled_by(81, i => spot + point(F64(i % 9 - 4), F64(i / 9 - 4)) * 0.3)
  levels = around.map(
    it => (
      tracer.brightness_at(game.puzzle.shards, game.settings, time, it),
      tracer.brightness_at(game.puzzle.shards, game.puzzle.solution, time, it),
    )
  )
  if levels.all(level => level == levels[0]) { levels[0] } else { none }
}

test "just the levels with two pictures have small views" {
  (title, count) = each(("Kite", 0), ("Studio", 0), ("Growing", 2), ("Hat trick", 2), ("Wings", 2))
  expect open_level(title).count(css(".glimpse")) == count
}

test "each small view has its own target" {
  tab = open_level("Wings")
  choose(tab, "Hat trick")

  // The first spot is only in the hat's crown, and the second only in the rabbit's ear.
  (crown, ear) = (point(7.0, 6.0), point(-10.0, 16.0))
  expect glimpse_color(tab, 0, ear) == dark and glimpse_color(tab, 1, crown) == dark
  expect glimpse_color(tab, 0, crown) == target_colors[1]
    and glimpse_color(tab, 1, ear) == target_colors[1]
}

test "each small view has the light that rays find at its hour, whatever the clock says" {
  set_time_limit(120s)
  var game = fresh("Wings")
  for shard in 0..8 {
    aim(edit game, shard, point(F64(shard) * 4.0 - 14.0, 5.0), sun.at(11 + shard % 2 * 2, 0))
  }

  tab = open_saved("Wings", game)
  tab.type("Time of day", "{sun.at(15, 0)}")
  for number, picture in game.puzzle.pictures {
    var seen = Set<Int>()
    for i in 0..165 {
      spot = point(F64(i % 15 - 7), F64(i / 15 - 5)) * 3.1
      (level, wanted) = traced(game, picture.time, spot) else continue
      seen.add(level)
      expect glimpse_color(tab, number, spot)
        == if level > 0 { light_colors[level - 1] } else { target_colors[wanted] }
    }

    expect seen.has(0) and seen.has(1) and seen.has(2)
  }
}

test "the part of a patch that's blocked is dark in a small view" {
  var game = fresh("Wings")
  (time, middle) = (sun.at(13, 0), point(-22.0, -17.0))
  aim(edit game, 6, middle, time)
  game.set(5, Setting { tilt: -7000 })
  patch = game.patches(time)[6] else panic("the shard throws nothing")
  tab = open_saved("Wings", game)
  var seen = Set<Int>()
  for i in 0..240 {
    spot = middle + point(F64(i % 20 - 7), F64(i / 20 - 6))
    if not patch.whole.contains(spot) { continue }
    (level, _) = traced(game, time, spot) else continue
    seen.add(level)
    expect (glimpse_color(tab, 1, spot).0 > 200) == (level > 0)
  }

  expect seen.has(0) and seen.has(1)
}

test "on a phone both small views show at once, clear of the names, the hours and the matches" {
  (width, height) = each((360, 740), (740, 360))
  tab = open_level(each("Hat trick", "Wings"))
  tab.resize(width, height)
  wait(50ms)
  expect not tab.overflows_horizontally(css("aside"))
  for number in 0..2 {
    row = ".pictures li:nth-child({number + 1})"
    expect not tab.overflows_horizontally(css("{row} button"))
    [small, words, percent] = [
      glimpse(number),
      css("{row} span:has(small)"),
      css("{row} .match"),
    ].map(it => tab.bounding_box(it))[..] else panic("a part is missing")
    expect small.x >= 0.0
      and small.x + small.width <= words.x
      and words.x + words.width <= percent.x
    expect percent.x + percent.width <= F64(width)
    if width < height { expect small.y + small.height <= F64(height) }
  }
}
