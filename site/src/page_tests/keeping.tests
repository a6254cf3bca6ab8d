// Nothing that a player has made is lost.
import test_tabs { css }
import ./player { fresh, open_level, open_page, place }

with test_tabs

test "shards that were placed in one tab aren't scattered by a move in another" {
  game = fresh("Sailboat")
  (first, second) = (open_level("Sailboat"), open_page())
  for shard in 1..3 { place(first, game, shard) }
  second.press("e")
  second.click("Shard 1")
  first.reload()
  expect first.count(css(".picker .home")) == 2
}
