// Winning the levels, and going from one to another.
import test_tabs { wait }
import ./helpers/opening { choose, open_level, open_page }
import ./helpers/player { drag, place, win }
import ./helpers/readouts { camera_of, matches, selected, time_shown, title }
import ./helpers/samples { fresh, victory }
import ../rules/levels
import ../rules/space { point }
import ../rules/sun

with test_tabs

test "every level can be won with the pointer" {
  set_time_limit(5m)
  level = levels.all[each(0..levels.all.size)]
  (tab, game) = (open_level(level.title), fresh(level.title))
  for picture in game.puzzle.pictures {
    tab.type("Time of day", "{picture.time}")
    for shard in 0..game.settings.size {
      if game.home_of(shard, picture.time)?.time != picture.time { continue }
      expect not tab.is_visible(victory)
      place(tab, game, shard)
    }
  }

  expect tab.is_visible(victory) and matches(tab) == List<Text>.filled(level.drawings.size, "100%")
}

test "a win leads to the next level, and is remembered after a reload" {
  tab = open_page()
  place(tab, fresh("Kite"), 0)
  tab.click("Next level")
  expect title(tab) == "Sailboat"
    and tab.is_visible("Level 2 of 11")
    and not tab.is_visible(victory)
  tab.reload()
  expect title(tab) == "Sailboat" and time_shown(tab) == "10:30"
  tab.click("Levels")
  expect tab.is_visible("1 of 11 lit")
  tab.click("Kite, lit")
  expect matches(tab) == ["100%"] and time_shown(tab) == "11:00"
}

test "the last level leads to the studio, where the key for a hint does nothing" {
  set_time_limit(120s)
  tab = open_level("Wings")
  win(tab, fresh("Wings"))
  tab.click("Make your own")
  expect title(tab) == "Studio" and tab.address() == "/" and time_shown(tab) == "12:00"
  tab.type("Time of day", "{sun.at(15, 0)}")
  tab.press("h")
  wait(1s)
  expect time_shown(tab) == "15:00" and selected(tab) == "1"
}

test "a level stays lit in the list when its picture is pulled apart" {
  tab = open_page()
  place(tab, fresh("Kite"), 0)
  drag(tab, camera_of(tab).origin, camera_of(tab).from_wall(point(40.0, 0.0)))
  expect matches(tab) == ["0%"] and not tab.is_visible(victory)
  tab.click("Levels")
  expect tab.is_visible("Kite, lit")
}

test "changing level stops the clock, and selects a shard that's there" {
  (tab, game) = (open_level("Cat"), fresh("Cat"))
  place(tab, game, 6)
  tab.click("Let the clock run")
  choose(tab, "Kite")
  wait(300ms)
  expect time_shown(tab) == "11:00"
  place(tab, fresh("Kite"), 0)
  expect tab.is_visible(victory)
}
