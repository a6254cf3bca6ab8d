// The line over the wall that explains anything puzzling.
import test_tabs { wait }
import ./helpers/opening { open_level, open_page }
import ./helpers/player { drag, place_mornings, ring_at }
import ./helpers/readouts { camera_of, matches, notices, time_shown }
import ./helpers/samples { fresh }
import ../rules/space { point }
import ../rules/sun

with test_tabs

test "at the wrong hour, a notice offers the way back" {
  tab = open_page()
  expect notices(tab).is_empty()
  tab.type("Time of day", "{sun.at(11, 5)}")
  expect notices(tab) == ["The picture is due at 11:00."]
  tab.click("Go to 11:00")
  wait(1s)
  expect time_shown(tab) == "11:00" and notices(tab).is_empty()
}

test "a shard that's turned away from the wall says so, and can be dragged back" {
  tab = open_page()
  tab.type("Tilt", each("7000", "-7000"))
  expect notices(tab) == ["Shard 1 misses the wall. Drag it up from the sill."]
  lens = camera_of(tab)
  drag(tab, lens.from_sill(fresh("Kite").puzzle.shards[0].pivot), lens.origin)
  expect notices(tab).is_empty() and matches(tab) != ["0%"]
}

test "a notice about the hour comes before one about the light" {
  tab = open_page()
  tab.type("Tilt", "7000")
  expect notices(tab) == ["Shard 1 misses the wall. Drag it up from the sill."]
  tab.type("Time of day", "{sun.at(11, 5)}")
  expect notices(tab) == ["The picture is due at 11:00."]
}

test "aiming low in Cat catches another shard, as its note says, and a notice says which" {
  (tab, game) = (open_level("Cat"), fresh("Cat"))
  lens = camera_of(tab)
  start = ring_at(game, 4, game.settings[4], sun.at(13, 30)).center
  expect notices(tab).is_empty()
  drag(tab, lens.from_wall(start), lens.from_wall(point(-25.0, -22.0)))
  expect notices(tab) == ["Shard 4 is blocking the light of shard 5."]
}

test "once one picture's shapes are in place, notices say what's left to do" {
  (tab, game) = (open_level("Growing"), fresh("Growing"))
  mornings = place_mornings(tab, game)
  expect notices(tab) == ["Shard 4 is blocking the light of shard 5."]
  for shard in 0..7 {
    if mornings.has(shard) { continue }
    tab.click("Shard {shard + 1}")
    tab.type("Tilt", "0")
    tab.type("Lean", "0")
  }

  expect matches(tab)[0] == "100%" and notices(tab) == ["That's one picture. Now for the other."]

  stray = List.filled_by(7, i => i).first_where(i => not mornings.has(i)) else panic("no tulip")
  lens = camera_of(tab)
  drag(tab, lens.from_sill(game.puzzle.shards[stray].pivot), lens.from_wall(point(-20.0, 18.0)))
  expect notices(tab) == ["The shapes are in place, but other light is spilling into the frame."]
  tab.click("Undo")
  tab.click("Go to 13:00")
  wait(1s)
  expect time_shown(tab) == "13:00"
}
