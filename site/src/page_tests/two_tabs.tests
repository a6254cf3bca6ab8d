// Tabs share what's saved, and those that have the same puzzle open follow each other's moves.
import random
import test_tabs { BrowserTab, css, wait }
import ./helpers/opening { choose, open_level, open_page }
import ./helpers/player { Move, dials, make, place }
import ./helpers/readouts { time_shown }
import ./helpers/samples { fresh, read_gift }
import ../rules/source { Source }
import ../rules/sun

with test_tabs

const two_shards = "43200_x_x_-1258.900.120_-900.0.30_x_x_x"

const sources: List<Source> = [:level(1), :studio, :sent(read_gift(two_shards))]

fn open_source(chosen: Source, browser: Str = "tab") -> BrowserTab {
  address = if chosen is :sent(present) { "/?picture={present.code()}" } else { "/" }
  tab = open_page(address: address, browser: browser)
  if chosen is not :sent(_) { choose(tab, chosen.key()) }
  tab
}

test "shards that were placed in one tab aren't scattered by a move in another" {
  game = fresh("Sailboat")
  (first, second) = (open_level("Sailboat"), open_page())
  for shard in 1..3 { place(first, game, shard) }
  second.press("e")
  second.click("Shard 1")
  first.reload()
  expect first.count(css(".picker .home")) == 2
}

test "a win in one tab isn't lost to a move in another" {
  first = open_page()
  second = open_level("Sailboat")
  place(first, fresh("Kite"), 0)
  place(second, fresh("Sailboat"), 0)
  second.click("Levels")
  expect second.is_visible("Kite, lit")
}

test "moves that are shared between two tabs come to the same as they would in one" {
  set_time_limit(120s)
  number = each(0..sources.size)
  (chosen, puzzle) = (sources[number], sources[number].game().puzzle)
  (pair, alone) =
    ([open_source(chosen), open_source(chosen)], open_source(chosen, browser: "alone"))
  var rng = random.new(number)
  for _ in 0..10 {
    (shard, move) = (rng.below(2), Move.all[rng.below(Move.all.size)])
    for tab in [pair[rng.below(2)], alone] { make(tab, puzzle, shard, move) }
    wait(500ms)
  }

  pair[1].reload()
  expect pair.all(tab => dials(tab) == dials(alone))
}

test "Undo can't erase another tab's move, and outlasts a move in another puzzle" {
  (first, second) = (open_source(:level(1)), open_source(:level(1)))
  elsewhere = open_source(:level(0))
  for tab in [first, elsewhere] {
    tab.press("e")
    wait(500ms)
  }

  expect first.is_enabled("Undo")
  second.press("e")
  wait(500ms)
  expect first.is_disabled("Undo")
}

test "a picture that's made in another tab's studio shows at its own hour" {
  (first, second) = (open_source(:studio), open_source(:studio))
  first.type("Time of day", "{sun.at(14, 0)}")
  first.press("e")
  wait(500ms)
  expect time_shown(second) == "14:00"
}
