// On a touch screen, a finger that lands on a slider may only be scrolling the panel.
import test_tabs { BrowserTab, css, wait }
import ./helpers/opening { choose, open_touch_screen }
import ./helpers/player { touch }
import ./helpers/readouts { readings, time_shown }
import ./helpers/saved { saved_text }
import ../rules/space { Point, point }

with test_tabs

const kite_dials: List<Text> = ["-9.8°", "-0.1°", "303°"]

// The point of the window that's this share of the way along a slider.
fn along(tab: BrowserTab, slider: Str, share: F64) -> Point {
  box = tab.bounding_box(slider)
  point(box.x + 8.0 + (box.width - 16.0) * share, box.y + box.height / 2.0)
}

const tilt_handle = 0.43

// This goes by the panel's margin, where there's nothing to press.
fn scroll_to_end(tab: BrowserTab) { touch(tab, [point(4.0, 790.0), point(4.0, 420.0)]) }

test "a swipe up from a dial's track or its handle scrolls the panel, and turns nothing" {
  (dial, share) = each(("Tilt", 0.1), ("Lean", 0.1), ("Spin", 0.1), ("Tilt", tilt_handle))
  tab = open_touch_screen(390, 800)
  start = along(tab, dial, share)
  touch(tab, [start, start - point(0.0, 80.0)])
  wait(500ms)
  expect along(tab, dial, share).y < start.y - 40.0
  expect readings(tab) == kite_dials and tab.is_disabled("Undo")
  tab.reload()
  expect readings(tab) == kite_dials
}

test "a swipe down from the clock's slider scrolls the panel, and leaves the clock" {
  tab = open_touch_screen(390, 800)
  scroll_to_end(tab)
  start = along(tab, "Time of day", 1.0)
  touch(tab, [start, start + point(0.0, 70.0)])
  expect along(tab, "Time of day", 1.0).y > start.y + 40.0 and time_shown(tab) == "11:00"
}

test "a sideways drag of a handle turns the shard, as one step for Undo" {
  tab = open_touch_screen(390, 800)
  start = along(tab, "Tilt", tilt_handle)
  touch(tab, [start, start + point(40.0, 0.0)])
  wait(500ms)
  expect (tab.value("Tilt").to_int() else panic("no tilt")) > 0
  tab.click("Undo")
  expect readings(tab) == kite_dials and tab.is_disabled("Undo")
}

// All that scrolling has to leave as it was.
fn state_of(tab: BrowserTab) -> (List<Text>, Text, Text?, Bool) {
  (readings(tab), time_shown(tab), saved_text(tab), tab.is_disabled("Undo"))
}

fn open_scrolled(title: Str) -> BrowserTab {
  tab = open_touch_screen(390, 800)
  choose(tab, title)
  scroll_to_end(tab)
  tab
}

// This finds the sliders, so it covers any that's added. Each path is measured from where it lands.
test "no swipe that's more up or down than sideways sets any slider, even for a moment" {
  set_time_limit(120s)
  tab = open_scrolled(each("Kite", "Studio"))
  paths: List<List<Point>> = [
    [point(0.0, -70.0)],
    [point(0.0, 70.0)],
    [point(-30.0, 60.0)],
    [point(56.0, -56.0)],
    [point(9.0, 0.0), point(9.0, -70.0)],
    [point(0.0, 40.0), point(60.0, 40.0), point(0.0, 0.0)],
  ]

  before = state_of(tab)
  for slider in 0..tab.count(css("aside [type=range]")) {
    for i, path in paths {
      box = tab.bounding_boxes(css("aside [type=range]"))[slider]
      start = point(box.x + box.width * (0.1 + 0.14 * F64(i)), box.y + 2.0 + 4.0 * F64(i))
      tab.finger_down(css("main"), start.x, start.y)
      wait(500ms)
      expect state_of(tab) == before
      for way in path {
        tab.finger_move(css("main"), start.x + way.x, start.y + way.y)
      }

      tab.finger_up()
      wait(500ms)
      expect state_of(tab) == before
      scroll_to_end(tab)
    }
  }
}

test "a swipe from a slider doesn't stop a running clock" {
  tab = open_scrolled("Kite")
  tab.click("Let the clock run")
  start = along(tab, each("Tilt", "Time of day"), 0.9)
  touch(tab, [start, start + point(0.0, 70.0)])
  expect tab.is_visible("Stop the clock")
}

test "a second finger that lands on a slider during a scroll doesn't set it" {
  tab = open_touch_screen(390, 800)
  tab.finger_down(css("main"), 4.0, 700.0)
  tab.finger_move(css("main"), 4.0, 640.0)
  second = along(tab, "Spin", 0.1)
  tab.finger_down(css("main"), second.x, second.y, finger: 2)
  tab.finger_up(finger: 2)
  tab.finger_up()
  expect readings(tab) == kite_dials
}

// A test's finger can't fling the panel, so this sends the event that a gliding panel does.
test "a touch that stops the panel gliding isn't a tap, but the next one is" {
  tab = open_scrolled("Kite")
  tab.fire_event(css("aside"), "scroll")
  touch(tab, [along(tab, "Spin", 0.0)])
  wait(500ms)
  expect readings(tab) == kite_dials
  touch(tab, [along(tab, "Spin", 0.0)])
  expect readings(tab)[2] == "0°"
}

fn swipe_up(tab: BrowserTab, slider: Str) {
  start = along(tab, slider, 0.3)
  touch(tab, [start, start - point(0.0, 70.0)])
}

test "after a swipe, a finger, the mouse and the keys each still set every slider" {
  set_time_limit(120s)
  (slider, least, next, most) = each(
    ("Tilt", "-7000", "-6990", "7000"),
    ("Lean", "-7000", "-6990", "7000"),
    ("Spin", "0", "1", "359"),
    ("Time of day", "28800", "29100", "57600"),
  )

  tab = open_scrolled("Kite")
  (left, middle, right) =
    (along(tab, slider, 0.0), along(tab, slider, 0.5), along(tab, slider, 1.0))
  swipe_up(tab, slider)
  touch(tab, [left])
  expect tab.value(slider) == least
  swipe_up(tab, slider)
  tab.press_in(slider, "right")
  expect tab.value(slider) == next

  // A drag is followed before it's let go, and may wander up or down once it has begun.
  swipe_up(tab, slider)
  tab.finger_down(css("main"), middle.x, middle.y)
  for pixel in [middle + point(30.0, 5.0), right - point(0.0, 200.0)] {
    tab.finger_move(css("main"), pixel.x, pixel.y)
  }

  expect tab.value(slider) == most
  tab.finger_up()

  // The mouse needn't wait to see which way it goes.
  swipe_up(tab, slider)
  tab.point_at(css("main"), left.x, left.y)
  tab.pointer_down()
  expect tab.value(slider) == least
  tab.point_at(css("main"), right.x, right.y - 300.0)
  expect tab.value(slider) == most
  tab.pointer_up()
  tab.point_at(css("main"), middle.x, middle.y)
  expect tab.value(slider) == most
}
