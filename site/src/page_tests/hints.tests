// A hint outlines a shard's place, until the shard is there or the puzzle is won. Which of two
// places it shows is in two_places.tests.
import test_tabs { BrowserTab, css, wait }
import ./helpers/opening { open_level, open_page, open_saved }
import ./helpers/player { place, place_mornings, win }
import ./helpers/readouts { color_at, matches, notices, time_shown }
import ./helpers/samples { fresh, fresh_endless, hint_color }
import ./helpers/saved { saved_text, store_text }
import ../rules/game { Game, opening_time }
import ../rules/space { point }

with test_tabs

test "a hint outlines the shard's place until it's there" {
  tab = open_page()

  // This is halfway along an edge of the kite.
  edge = point(3.0, -7.5)
  expect color_at(tab, edge) != hint_color
  tab.click("Hint")
  expect color_at(tab, edge) == hint_color
  place(tab, fresh("Kite"), 0)
  expect color_at(tab, edge) != hint_color and tab.is_disabled("Hint")
}

test "a hint passes over shards that are in place, and goes to the right picture's hour" {
  (tab, game) = (open_level("Growing"), fresh("Growing"))
  mornings = place_mornings(tab, game)
  tab.click("Hint")
  wait(1s)
  expect time_shown(tab) == "13:00"
  expect tab.count(css(".picker [aria-pressed=true]:not(.home)")) == 1

  tab.click("Shard {mornings[0] + 1}, in place")
  expect notices(tab) == ["Shard {mornings[0] + 1} is in place for the other picture."]
}

// This waits for the last shard's glint, which would be drawn over a hint.
fn win_easy_1() -> (BrowserTab, Game) {
  (tab, game) = (open_page(address: "/?puzzle=easy-1"), fresh_endless("easy-1"))
  tab.set_frame_rate(4)
  win(tab, game)
  wait(4s)
  (tab, game)
}

// The shards whose places are outlined in blue, counting from 1. A neighbor may share an edge.
fn outlined(tab: BrowserTab, game: Game) -> List<Int> {
  List.filled_by(game.settings.size, i => i + 1).filter(number => {
    home = game.home_of(number - 1, opening_time(game.puzzle)) else panic("it has no place")
    edges = home.patch.whole.edges()
    edges.count(it => color_at(tab, it.from.mix(it.to, 0.5)) == hint_color) >= edges.size - 1
  })
}

test "Undo that brings back a win ends the hint, and starting over doesn't bring that back" {
  set_time_limit(120s)
  (tab, game) = win_easy_1()
  tab.click("Start over")
  tab.click("Hint")
  expect outlined(tab, game) == [4]
  tab.click("Undo")
  expect matches(tab) == ["100%"] and outlined(tab, game).is_empty()
  tab.click("Start over")
  expect outlined(tab, game).is_empty()
}

test "Undo that puts one shard back in its place ends its hint" {
  set_time_limit(120s)
  (tab, game) = win_easy_1()
  tab.click("Shard 2, in place")
  tab.type("Lean", "0")
  wait(500ms)
  expect matches(tab) == ["80%"]
  tab.click("Hint")
  expect outlined(tab, game) == [2]
  tab.click("Undo")
  expect matches(tab) == ["100%"] and outlined(tab, game).is_empty()
}

// The ways in which a shard that was spun away can get its spin back, apart from a drag.
type Return = undo | other_tab | dial

test "a hint ends with its shard in place or the puzzle won, however that comes, and stays ended" {
  set_time_limit(120s)
  (is_won, way) = (each(false, true), Return.all[each(0..Return.all.size)])

  // Either shard 1 alone is in place, or the puzzle is won with shard 1 a hair out.
  var game = fresh("Sailboat")
  if is_won { game.restore(copy game.puzzle.solution) }
  game.set(0, game.puzzle.solution[0].nudged(tilt: if is_won { 1 } else { 0 }))
  (tab, spin) = (open_saved("Sailboat", game), game.settings[0].spin)
  saved = saved_text(tab)
  tab.type("Spin", "{(spin + 90) % 360}")
  tab.click("Hint")
  expect outlined(tab, game) == [1]
  match way {
    :undo => tab.click("Undo")
    :other_tab => store_text(tab, saved)
    :dial => tab.type("Spin", "{spin}")
  }

  // This comes before a dial's move has had time to end.
  wait(50ms)
  tab.click("Start over")
  expect outlined(tab, game).is_empty()
  tab.click("Hint")
  expect outlined(tab, game) == [1]
}

// The shard is in place only within that one press, so nothing that looks afterward would see it.
test "a hint ends when Start over lets its shard settle, though that's then scattered" {
  var game = fresh("Kite")
  game.set(0, game.puzzle.solution[0].nudged(spin: 6))
  tab = open_saved("Kite", game)
  tab.click("Hint")
  settles = each(false, true)
  tab.press(if settles { "q" } else { "e" })
  tab.click("Start over")
  expect outlined(tab, game).is_empty() == settles
}

test "a hint stays through a move or an Undo that leaves its shard out of place" {
  (tab, game) = (open_page(), fresh("Kite"))
  tab.click("Hint")
  tab.press("e")
  wait(500ms)
  expect outlined(tab, game) == [1]
  tab.click("Undo")
  expect outlined(tab, game) == [1]
}
