// The dials, the keys, the wheel, Undo, the help and the sound's switch.
import test_tabs { BrowserTab, css, wait }
import ./helpers/opening { open_level, open_page }
import ./helpers/player { place, point_to }
import ./helpers/readouts { camera_of, has_patch, matches, readings, room, time_shown }
import ./helpers/samples { fresh, kite_start, victory }
import ../rules/mirror { Setting }
import ../rules/space { point }

with test_tabs

fn set_dials(tab: BrowserTab, setting: Setting) {
  tab.type("Tilt", "{setting.tilt / 10 * 10}")
  tab.type("Lean", "{setting.lean / 10 * 10}")
  tab.type("Spin", "{setting.spin}")
}

test "the dials show and set the selected shard, and no other" {
  tab = open_level("Sailboat")
  first = readings(tab)
  tab.click("Shard 2")
  set_dials(tab, Setting { tilt: -1230, lean: 450, spin: 77 })
  expect readings(tab) == ["-12.3°", "4.5°", "77°"]
  tab.click("Shard 1")
  expect readings(tab) == first
}

test "the dials alone can win a level" {
  tab = open_page()
  set_dials(tab, fresh("Kite").puzzle.solution[0])
  wait(500ms)
  expect matches(tab) == ["100%"] and tab.is_visible("Shard 1, in place")
}

// The kite starts at -28,3 and 50 degrees past its spin. Its middle belongs at about 0,2.
test "the keys alone can win a level, and can then move the shard out again" {
  tab = open_page()
  for _ in 0..28 { tab.press("right") }
  tab.press("down")
  for _ in 0..17 { tab.press("q") }
  wait(500ms)
  expect matches(tab) == ["100%"]
  tab.press("up")
  wait(500ms)
  expect matches(tab) != ["100%"] and tab.is_visible("Shard 1")
  tab.press("down")
  wait(500ms)
  expect matches(tab) == ["100%"]
}

// A pause ends a move, so a slow player's patch would settle early if it came near enough.
test "README.md's example wins Kite, whether its keys are pressed quickly or slowly" {
  set_time_limit(120s)
  (tab, pause) = (open_page(), each(0ms, 500ms))
  tab.set_frame_rate(4)
  expect matches(tab) == ["0%"] and readings(tab)[2] == "303°"
  for (key, times) in [("q", 17), ("down", 1), ("right", 26)] {
    for _ in 0..times {
      tab.press(key)
      wait(pause)
    }

    if key == "q" { expect readings(tab)[2] == "252°" }
  }

  wait(500ms)
  expect matches(tab) == ["100%"] and tab.is_visible(victory) and tab.is_visible("Next level")
}

test "the arrow keys move a slider that has the focus, and not the patch" {
  tab = open_page()
  set_dials(tab, Setting { tilt: -1000, lean: 0, spin: 10 })
  tab.press_in("Spin", "right")
  expect readings(tab) == ["-10.0°", "0.0°", "11°"]
}

test "the wheel spins the shard, even in small turns" {
  tab = open_page()
  tab.type("Spin", "358")
  for _ in 0..10 { tab.scroll_by(room(), 0.0, 12.5) }
  expect readings(tab)[2] == "3°"
}

test "Undo takes back a burst of keys as one move, and takes back starting over" {
  tab = open_page()
  start = readings(tab)
  expect tab.is_disabled("Undo")
  for _ in 0..3 { tab.press("e") }
  wait(500ms)
  tab.click("Undo")
  expect readings(tab) == start and tab.is_disabled("Undo")

  place(tab, fresh("Kite"), 0)
  tab.type("Time of day", "50400")
  tab.click("Start over")
  expect readings(tab) == start and time_shown(tab) == "11:00"
  tab.click("Undo")
  tab.reload()
  expect matches(tab) == ["100%"]
}

test "Undo doesn't reach back into another level" {
  tab = open_page()
  place(tab, fresh("Kite"), 0)
  expect tab.is_enabled("Undo")
  tab.click("Next level")
  expect tab.is_disabled("Undo")
}

test "Escape or Undo drops a drag, and the pointer then holds nothing" {
  tab = open_page()
  start = readings(tab)
  point_to(tab, camera_of(tab).from_wall(kite_start))
  tab.pointer_down()
  point_to(tab, camera_of(tab).origin)
  expect has_patch(tab, point(0.0, 0.0))
  tab.press(each("escape", "ctrl+z"))
  point_to(tab, camera_of(tab).origin + 30.0)
  tab.pointer_up()
  expect readings(tab) == start and tab.is_disabled("Undo")
}

test "Escape drops a burst of keys, which leaves nothing for Undo" {
  tab = open_page()
  for _ in 0..2 { tab.press("e") }
  expect readings(tab)[2] == "309°"
  tab.press("escape")
  expect readings(tab)[2] == "303°"
  wait(500ms)
  expect readings(tab)[2] == "303°" and tab.is_disabled("Undo")
}

test "choosing another shard in the middle of a drag leaves that one alone" {
  (tab, game) = (open_level("Sailboat"), fresh("Sailboat"))
  tab.click("Shard 2")
  second = readings(tab)
  stand = camera_of(tab).from_sill(game.puzzle.shards[0].pivot)
  point_to(tab, stand)
  tab.pointer_down()
  point_to(tab, stand - 30.0)
  tab.press("n")
  point_to(tab, stand - 60.0)
  tab.pointer_up()
  expect readings(tab) == second
}

test "the help lists the keys, which do nothing while it's open" {
  tab = open_page()
  start = readings(tab)
  tab.click("How to play")
  expect tab.is_visible("Spin clockwise")
  tab.press("e")
  tab.press("escape")
  expect not tab.is_visible("Spin clockwise") and readings(tab) == start
}

test "the help explains the small views and Endless, and fits a phone" {
  tab = open_page()
  tab.resize(360, 740)
  tab.click("How to play")
  expect tab.has_text(css("dialog"), "a small view of its target and your light at its hour")
  expect tab.has_text(css("dialog"), "Endless, in Levels, has 999 puzzles in each of three grades")
  expect not tab.overflows_horizontally(css("dialog"))
}

test "the sound stays off after a reload" {
  tab = open_page()
  expect tab.attribute("Sound", "aria-pressed") == "true"
  tab.click("Sound")
  tab.reload()
  expect tab.attribute("Sound", "aria-pressed") == "false"
}
