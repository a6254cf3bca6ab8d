// Nothing that a player has made is lost.
import random
import test_tabs { BrowserTab, css, wait }
import ./helpers/opening { choose, open_level, open_page }
import ./helpers/player { Move, dials, make, place }
import ./helpers/readouts { readings, time_shown }
import ./helpers/samples { fresh, read_gift }
import ../rules/gift
import ../rules/place as sites { Place }
import ../rules/sun

with test_tabs

const two_shards = "43200_x_x_-1258.900.120_-900.0.30_x_x_x"

const places: List<Place> = [:level(1), :studio, :sent(read_gift(two_shards))]

fn open_place(chosen: Place, browser: Str = "tab") -> BrowserTab {
  address = if chosen is :sent(present) { "/?picture={present.code()}" } else { "/" }
  tab = open_page(address: address, browser: browser)
  if chosen is not :sent(_) { choose(tab, chosen.key()) }
  tab
}

test "shards that were placed in one tab aren't scattered by a move in another" {
  game = fresh("Sailboat")
  (first, second) = (open_level("Sailboat"), open_page())
  for shard in 1..3 { place(first, game, shard) }
  second.press("e")
  second.click("Shard 1")
  first.reload()
  expect first.count(css(".picker .home")) == 2
}

test "moves that are shared between two tabs come to the same as they would in one" {
  set_time_limit(120s)
  number = each(0..places.size)
  (chosen, puzzle) = (places[number], places[number].puzzle())
  (pair, alone) = ([open_place(chosen), open_place(chosen)], open_place(chosen, browser: "alone"))
  var rng = random.new(number)
  for _ in 0..10 {
    (shard, move) = (rng.below(2), Move.all[rng.below(Move.all.size)])
    for tab in [pair[rng.below(2)], alone] { make(tab, puzzle, shard, move) }
    wait(500ms)
  }

  pair[1].reload()
  expect pair.all(tab => dials(tab) == dials(alone))
}

test "Undo can't erase another tab's move, and outlasts a move in another puzzle" {
  (first, second) = (open_place(:level(1)), open_place(:level(1)))
  elsewhere = open_place(:level(0))
  for tab in [first, elsewhere] {
    tab.press("e")
    wait(500ms)
  }

  expect first.is_enabled("Undo")
  second.press("e")
  wait(500ms)
  expect first.is_disabled("Undo")
}

test "a picture that's made in another tab's studio shows at its own hour" {
  (first, second) = (open_place(:studio), open_place(:studio))
  first.type("Time of day", "{sun.at(14, 0)}")
  first.press("e")
  wait(500ms)
  expect time_shown(second) == "14:00"
}

test "the studio keeps its picture when the browser can't save it" {
  tab = open_place(:studio)
  make(tab, gift.studio(), 0, :spin_key)
  wait(500ms)
  tab.set_storage_full(true)
  make(tab, gift.studio(), 0, :drag)
  made = dials(tab)
  tab.click("Sound")
  wait(50ms)
  expect dials(tab) == made
}

test "Undo brings back a picture that was made at 14:00, after the studio is started over" {
  tab = open_place(:studio)
  tab.type("Time of day", "{sun.at(14, 0)}")
  make(tab, gift.studio(), 0, :drag)
  tab.click("Start over")
  tab.click("Scatter it")
  tab.click("Undo")
  expect time_shown(tab) == "14:00"
}

test "in the studio, each Undo brings back the picture from before a step, and that's what's saved" {
  set_time_limit(120s)
  tab = open_place(:studio)
  var rng = random.new(each(1, 2)), pictures = List<(Text, List<Text>)>()
  starts_over_at = 2 + rng.below(3)
  for step in 0..6 {
    pictures.push((time_shown(tab), dials(tab)))
    tab.type("Time of day", "{sun.morning + rng.below(97) * 300}")
    if step == starts_over_at {
      tab.click("Start over")
      tab.click("Scatter it")
    } else {
      make(tab, gift.studio(), rng.below(7), Move.all[rng.below(Move.all.size)])
    }
  }

  for picture in reverse pictures[1..] {
    tab.type("Time of day", "{sun.morning + rng.below(97) * 300}")
    tab.click("Undo")
    expect (time_shown(tab), dials(tab)) == picture
  }

  tab.reload()
  expect (time_shown(tab), dials(tab)) == pictures[1]
}

test "in a level, Undo leaves the clock alone" {
  tab = open_place(:level(1))
  make(tab, fresh("Sailboat").puzzle, 0, :drag)
  tab.type("Time of day", "{sun.at(14, 0)}")
  tab.click("Undo")
  expect time_shown(tab) == "14:00"
}

test "six seconds of steady keys aren't lost to a reload just after the last" {
  tab = open_page()
  tab.set_frame_rate(10)
  for _ in 0..30 {
    tab.press("right")
    wait(200ms)
  }

  reached = readings(tab)
  tab.reload()
  expect readings(tab) == reached
}

test "a move of any kind is kept, however soon the page is left" {
  set_time_limit(120s)
  (move, closes) = (Move.all[each(0..Move.all.size)], each(false, true))
  tab = open_place(:studio)
  before = readings(tab)
  make(tab, gift.studio(), 0, move)
  after = readings(tab)
  if closes { tab.close() } else { tab.reload() }
  expect after != before and readings(open_page()) == after
}
