// Nothing that a player has made is lost to Undo, to leaving the page or to trouble with storage.
import random
import test_tabs { css, open_blank_tab, wait }
import ./helpers/opening { open_level, open_page }
import ./helpers/player { Move, aim_sample, copy_link, dials, make, place }
import ./helpers/readouts { matches, readings, time_shown, title }
import ./helpers/samples { fresh, sample_at_12_20, sample_at_noon, victory }
import ./helpers/saved { store_text }
import ../rules/gift
import ../rules/sun

with test_tabs

test "saved text brings back the mirrors, the wins and the sound's switch, but not a level's clock" {
  tab = open_page(
    saved: `{"last_played":"Kite","records":{"Kite":{"settings":[{"tilt":-1109,"lean":1019,"spin":253}],"time":50400,"is_won":true},"easy-1":{"settings":[],"is_won":true}},"is_muted":true}`
  )
  expect title(tab) == "Kite" and matches(tab) == ["100%"] and time_shown(tab) == "11:00"
  expect tab.attribute("Sound", "aria-pressed") == "false"
  tab.click("Levels")
  expect tab.is_visible("1 of 11 lit") and tab.texts(css("#won-easy")) == ["1 of 999 won"]
  tab.click("Easy")
  expect title(tab) == "Easy 2"
}

test "saved text that's damaged, or doesn't fit the level, gives a fresh start" {
  tab = open_blank_tab()
  store_text(
    tab,
    each(
      "nonsense",
      `{"last_played":"Gone","records":{"Kite":{"settings":[{},{}]}}}`,
      `{"records":{"Kite":{"settings":[{"tilt":99999}]}}}`,
    ),
  )
  tab.visit("/")
  wait(50ms)
  place(tab, fresh("Kite"), 0)
  expect tab.is_visible(victory)
}

test "a game goes on when the browser can't save it" {
  tab = open_page()
  tab.set_storage_full(true)
  place(tab, fresh("Kite"), 0)
  tab.click("Next level")
  expect tab.is_visible("Level 2 of 11")
}

test "the studio keeps its picture when the browser can't save it" {
  tab = open_level("Studio")
  make(tab, gift.studio(), 0, :spin_key)
  wait(500ms)
  tab.set_storage_full(true)
  make(tab, gift.studio(), 0, :drag)
  made = dials(tab)
  tab.click("Sound")
  wait(50ms)
  expect dials(tab) == made
}

test "a link's new hour is one step for Undo, even when the browser can't save it" {
  tab = open_level("Studio")
  aim_sample(tab)
  tab.type("Time of day", "{sun.at(12, 20)}")
  tab.set_storage_full(true)
  for _ in 0..2 { expect copy_link(tab) == sample_at_12_20 }
  tab.click("Undo")
  expect time_shown(tab) == "12:00" and copy_link(tab) == sample_at_noon
}

test "Undo brings back a picture that was made at 14:00, after the studio is started over" {
  tab = open_level("Studio")
  tab.type("Time of day", "{sun.at(14, 0)}")
  make(tab, gift.studio(), 0, :drag)
  tab.click("Start over")
  tab.click("Scatter it")
  tab.click("Undo")
  expect time_shown(tab) == "14:00"
}

test "in the studio, each Undo brings back the picture from before a step, and that's what's saved" {
  set_time_limit(120s)
  tab = open_level("Studio")
  var rng = random.new(each(1, 2)), pictures = List<(Text, List<Text>)>()
  starts_over_at = 2 + rng.below(3)
  for step in 0..6 {
    pictures.push((time_shown(tab), dials(tab)))
    tab.type("Time of day", "{sun.morning + rng.below(97) * 300}")
    if step == starts_over_at {
      tab.click("Start over")
      tab.click("Scatter it")
    } else {
      make(tab, gift.studio(), rng.below(7), Move.all[rng.below(Move.all.size)])
    }
  }

  for picture in reverse pictures[1..] {
    tab.type("Time of day", "{sun.morning + rng.below(97) * 300}")
    tab.click("Undo")
    expect (time_shown(tab), dials(tab)) == picture
  }

  tab.reload()
  expect (time_shown(tab), dials(tab)) == pictures[1]
}

test "in a level, Undo leaves the clock alone" {
  tab = open_level("Sailboat")
  make(tab, fresh("Sailboat").puzzle, 0, :drag)
  tab.type("Time of day", "{sun.at(14, 0)}")
  tab.click("Undo")
  expect time_shown(tab) == "14:00"
}

test "six seconds of steady keys aren't lost to a reload just after the last" {
  tab = open_page()
  tab.set_frame_rate(10)
  for _ in 0..30 {
    tab.press("right")
    wait(200ms)
  }

  reached = readings(tab)
  tab.reload()
  expect readings(tab) == reached
}

test "a move of any kind is kept, however soon the page is left" {
  set_time_limit(120s)
  (move, closes) = (Move.all[each(0..Move.all.size)], each(false, true))
  tab = open_level("Studio")
  before = readings(tab)
  make(tab, gift.studio(), 0, move)
  after = readings(tab)
  if closes { tab.close() } else { tab.reload() }
  expect after != before and readings(open_page()) == after
}
