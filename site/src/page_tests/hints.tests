// A hint lasts until its shard is in place or the puzzle is won.
import test_tabs { BrowserTab, wait }
import ./player { color_at, fresh_endless, matches, open_page, win }
import ../rules/game { Game, opening_time }

with test_tabs

const easy_1 = "/?puzzle=easy-1"

// The shards whose places are outlined in blue, counting from 1. A neighbor may share an edge.
fn outlined(tab: BrowserTab, game: Game) -> List<Int> {
  List.filled_by(game.settings.size, i => i + 1).filter(number => {
    home = game.home_of(number - 1, opening_time(game.puzzle)) else panic("it has no place")
    edges = home.patch.whole.edges()
    edges.count(it => color_at(tab, it.from.mix(it.to, 0.5)) == (110, 230, 255)) >= edges.size - 1
  })
}

test "Undo that brings back a win ends the hint, and starting over doesn't bring that back" {
  set_time_limit(120s)
  (tab, game) = (open_page(address: easy_1), fresh_endless("easy-1"))
  win(tab, game)
  tab.click("Start over")
  tab.click("Hint")
  expect outlined(tab, game) == [4]
  tab.click("Undo")
  expect matches(tab) == ["100%"] and outlined(tab, game).is_empty()
  tab.click("Start over")
  expect outlined(tab, game).is_empty()
}

test "Undo that puts one shard back in its place ends its hint" {
  set_time_limit(120s)
  (tab, game) = (open_page(address: easy_1), fresh_endless("easy-1"))
  win(tab, game)
  tab.click("Shard 2, in place")
  tab.type("Lean", "0")
  wait(500ms)
  expect matches(tab) == ["80%"]
  tab.click("Hint")
  expect outlined(tab, game) == [2]
  tab.click("Undo")
  expect matches(tab) == ["100%"] and outlined(tab, game).is_empty()
}
