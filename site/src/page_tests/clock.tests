// Setting, running and winding the clock.
import test_tabs { BrowserTab, becomes_true, wait }
import ./helpers/opening { open_level, open_page }
import ./helpers/player { Move, aim_sample, dials, drag, make, place }
import ./helpers/readouts { camera_of, has_patch, is_lit, matches, notices, readings, time_shown }
import ./helpers/samples { fresh, fresh_studio, kite_start, three_shards }
import ./helpers/saved { progress_text, record_text, saved_text }
import ../rules/space { point }
import ../rules/sun

with test_tabs

const middle = point(0.0, 1.0)

test "a running clock carries the picture away, and stops when it comes back" {
  tab = open_page()
  tab.set_frame_rate(10)
  place(tab, fresh("Kite"), 0)
  tab.click("Let the clock run")
  wait(3s)
  expect time_shown(tab) != "11:00" and not is_lit(tab, middle)
  expect becomes_true(10s, () => tab.is_visible("Let the clock run"))
  expect time_shown(tab) == "11:00" and is_lit(tab, middle) and matches(tab) == ["100%"]
}

test "the clock can be set, stopped, and wound back to the picture's hour" {
  tab = open_page()
  tab.type("Time of day", "{sun.at(14, 35)}")
  expect time_shown(tab) == "14:35"
  tab.click("Let the clock run")
  wait(100ms)
  tab.click("Stop the clock")
  stopped_at = time_shown(tab)
  wait(300ms)
  expect time_shown(tab) == stopped_at and stopped_at != "14:35"
  tab.click("Kite at 11:00")
  wait(1s)
  expect time_shown(tab) == "11:00"
}

test "with reduced motion, the clock goes to an hour at once" {
  tab = open_page()
  tab.set_reduced_motion(true)
  for button in ["Go to 11:00", "Hint"] {
    tab.type("Time of day", "{sun.at(15, 0)}")
    tab.click(button)
    expect time_shown(tab) == "11:00"
  }
}

test "picking up a shard while the clock is being wound takes it to the very hour" {
  tab = open_page()
  tab.type("Time of day", "{sun.at(15, 0)}")
  tab.click("Kite at 11:00")
  wait(100ms)
  stand = camera_of(tab).from_sill(fresh("Kite").puzzle.shards[0].pivot)
  drag(tab, stand, stand + point(0.0, -200.0))
  expect time_shown(tab) == "11:00"
}

test "no use of the clock moves a mirror, even one that's near enough to settle" {
  tab = open_page()
  tab.set_frame_rate(10)
  place(tab, fresh("Kite"), 0)
  tab.press("up")
  wait(500ms)
  (before, saved) = (readings(tab), saved_text(tab))
  expect before.size == 3 and saved is not none and matches(tab) != ["100%"]

  tab.type("Time of day", "{sun.at(15, 0)}")
  expect time_shown(tab) == "15:00" and readings(tab) == before
  tab.click("Kite at 11:00")
  wait(1s)
  expect time_shown(tab) == "11:00" and readings(tab) == before
  tab.press("p")
  wait(3s)
  expect time_shown(tab) != "11:00" and readings(tab) == before
  expect becomes_true(10s, () => tab.is_visible("Let the clock run"))
  expect readings(tab) == before and saved_text(tab) == saved
}

test "an arrow key that's pressed while a hint winds the clock moves the patch only a little" {
  tab = open_page()
  tab.type("Time of day", "{sun.morning}")
  tab.click("Hint")
  wait(200ms)
  tab.press("up")
  wait(50ms)
  expect time_shown(tab) == "11:00" and has_patch(tab, kite_start + point(0.0, 1.0))
}

test "a move that's made while the clock is being wound is the one that it would be afterward" {
  set_time_limit(120s)
  move = Move.all[each(0..Move.all.size)]
  tab = open_page()
  var outcomes = List<List<Text>>()
  for (from, pause) in [(sun.morning, 1s), (sun.morning, 200ms), (sun.at(13, 0), 200ms)] {
    tab.type("Time of day", "{from}")
    tab.click("Kite at 11:00")
    wait(pause)
    expect (time_shown(tab) == "11:00") == (pause == 1s)
    make(tab, fresh("Kite").puzzle, 0, move)
    outcomes.push([time_shown(tab)] + dials(tab))
    tab.click("Undo")
  }

  expect outcomes[1] == outcomes[0] and outcomes[2] == outcomes[0]
}

test "the slider reaches a picture's hour that has seconds, and its keys step on from there" {
  tab = open_page(address: "/?picture={three_shards}")
  tab.type("Time of day", "{sun.at(13, 20)}")
  expect notices(tab) == ["The picture is due at 13:30."]
  tab.type("Time of day", "{sun.at(13, 30)}")
  expect notices(tab).is_empty()
  tab.press_in("Time of day", "right")
  expect time_shown(tab) == "13:35"
  tab.press_in("Time of day", "left")
  expect time_shown(tab) == "13:30" and notices(tab).is_empty()
}

// A running clock takes about a fifth of a second to leave the minute that it starts in.
fn run_for_a_moment(tab: BrowserTab) {
  before = time_shown(tab)
  tab.click("Let the clock run")
  wait(70ms)
  expect time_shown(tab) == before and tab.is_visible("Stop the clock")
}

fn expect_kites_hour(tab: BrowserTab) {
  expect tab.is_visible("Let the clock run") and time_shown(tab) == "11:00"
  expect notices(tab).is_empty() and tab.attribute("Kite at 11:00", "aria-pressed") == "true"
}

test "however the clock is stopped while it reads a picture's hour, it's at that hour" {
  tab = open_page()
  run_for_a_moment(tab)
  tab.click("Stop the clock")
  expect_kites_hour(tab)
  run_for_a_moment(tab)
  tab.press("p")
  expect_kites_hour(tab)
  for move in Move.all {
    run_for_a_moment(tab)
    make(tab, fresh("Kite").puzzle, 0, move)
    expect_kites_hour(tab)
  }
}

test "in the Studio, a clock that's stopped while it reads the saved hour gives the same link" {
  tab = open_level("Studio")
  aim_sample(tab)
  run_for_a_moment(tab)
  tab.click("Try it")
  expect tab.address().starts_with("/?picture=43200_")
}

test "Start over and Undo set the Studio's hour exactly, though the two read the same" {
  record = record_text("Studio", fresh_studio().settings, time: 43230)
  tab = open_page(saved: progress_text([record], last_played: "Studio"))
  for (button, hour) in [("Start over", 43200), ("Undo", 43230)] {
    tab.click(button)
    expect (saved_text(tab) else "").contains("\"time\":{hour}")
  }
}
