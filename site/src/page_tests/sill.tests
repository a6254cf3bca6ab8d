// The numbers under the shards' stands can be pressed.
import test_tabs { BrowserTab, css }
import ./player {
  camera_of, dials, drag, fresh_endless, open_level, open_page, point_to, ring_at, saved_settings,
}
import ../paint/windowsill
import ../rules/game { Game, opening_time }
import ../rules/gift
import ../rules/space { Point, point }

with test_tabs

fn selected(tab: BrowserTab) -> Text { tab.texts(css(".picker [aria-pressed=true]")).join("") }

fn number_under(tab: BrowserTab, game: Game, shard: Int) -> Point {
  windowsill.tag_of(camera_of(tab), game.mirrors()[shard])
}

fn click_at(tab: BrowserTab, pixel: Point) {
  point_to(tab, pixel)
  tab.pointer_down()
  tab.pointer_up()
}

test "a click on the 3 under its stand selects shard 3, and turns nothing" {
  (tab, game) = (open_page(address: "/?puzzle=easy-1"), fresh_endless("easy-1"))
  before = dials(tab)
  click_at(tab, number_under(tab, game, 2))
  expect selected(tab) == "3" and dials(tab) == before
}

test "a drag from the 2 under its stand moves that patch as far, and no other" {
  (tab, game) = (open_page(address: "/?puzzle=easy-1"), fresh_endless("easy-1"))
  start = number_under(tab, game, 1)
  drag(tab, start, start + point(30.0, 0.0))
  expect selected(tab) == "2"
  (lens, time) = (camera_of(tab), opening_time(game.puzzle))
  for shard, setting in saved_settings(tab, "easy-1") {
    from = lens.from_wall(ring_at(game, shard, game.settings[shard], time).center)
    way = lens.from_wall(ring_at(game, shard, setting, time).center) - from
    expect if shard == 1 { (way - point(30.0, 0.0)).length() < 0.5 } else { way.length() == 0.0 }
  }
}

test "in the Studio, a click on each number on the sill selects that shard" {
  (tab, game) = (open_level("Studio"), Game(gift.studio()))
  for shard in reverse 0..7 {
    click_at(tab, number_under(tab, game, shard))
    expect selected(tab) == "{shard + 1}"
  }
}
