// The numbers under the shards' stands can be pressed.
import test_tabs { BrowserTab }
import ./helpers/opening { open_level, open_page, open_saved, open_touch_screen }
import ./helpers/player { click_at, dials, drag, ring_at, touch }
import ./helpers/readouts { camera_of, has_patch, pixel_color, selected }
import ./helpers/samples { fresh, fresh_endless, fresh_studio }
import ./helpers/saved { saved_settings }
import ../layout { sill_number_of }
import ../rules/game { Game, aim, opening_time }
import ../rules/space { Point, point }

with test_tabs

fn number_under(tab: BrowserTab, game: Game, shard: Int) -> Point {
  sill_number_of(camera_of(tab), game.mirrors()[shard])
}

test "a click on the 3 under its stand selects shard 3, and turns nothing" {
  (tab, game) = (open_page(address: "/?puzzle=easy-1"), fresh_endless("easy-1"))
  before = dials(tab)
  click_at(tab, number_under(tab, game, 2))
  expect selected(tab) == "3" and dials(tab) == before
}

test "a drag from the 2 under its stand moves that patch as far, and no other" {
  (tab, game) = (open_page(address: "/?puzzle=easy-1"), fresh_endless("easy-1"))
  start = number_under(tab, game, 1)
  drag(tab, start, start + point(30.0, 0.0))
  expect selected(tab) == "2"
  (lens, time) = (camera_of(tab), opening_time(game.puzzle))
  for shard, setting in saved_settings(tab, "easy-1") {
    from = lens.from_wall(ring_at(game, shard, game.settings[shard], time).center)
    way = lens.from_wall(ring_at(game, shard, setting, time).center) - from
    expect if shard == 1 { (way - point(30.0, 0.0)).length() < 0.5 } else { way.length() == 0.0 }
  }
}

test "in the Studio, a click on each number on the sill selects that shard" {
  (tab, game) = (open_level("Studio"), fresh_studio())
  for shard in reverse 0..7 {
    click_at(tab, number_under(tab, game, shard))
    expect selected(tab) == "{shard + 1}"
  }
}

test "a finger on a number drags its patch too, or fetches one that's off the wall" {
  (tab, game) = (open_touch_screen(390, 800), fresh("Kite"))
  tab.type("Tilt", "7000")
  lens = camera_of(tab)
  touch(tab, [number_under(tab, game, 0) + point(0.0, 8.0), lens.from_wall(point(15.0, 10.0))])
  expect has_patch(tab, point(15.0, 9.0))
}

test "a knob that lies over a number on the sill is taken first, but only while it's drawn" {
  var game = fresh("Sailboat")
  time = opening_time(game.puzzle)
  blank = open_page()
  spot = camera_of(blank).to_wall(number_under(blank, game, 1))
  aim(edit game, 0, spot, time)
  for _ in 0..5 {
    ring = ring_at(game, 0, game.settings[0], time)
    aim(edit game, 0, spot + ring.center - ring.knob, time)
  }

  tab = open_saved("Sailboat", game)
  is_running = each(false, true)
  if is_running { tab.click("Let the clock run") }
  pixel = number_under(tab, game, 1) + point(0.0, 8.0)
  expect (pixel_color(tab, pixel).0 > 200) == not is_running
  click_at(tab, pixel)
  expect selected(tab) == if is_running { "2" } else { "1" }
}
