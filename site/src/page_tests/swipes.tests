// On a touch screen, a finger that lands on a slider may only be scrolling the panel.
import test_tabs { BrowserTab, css, wait }
import ./player { open_touch_screen, time_shown, touch }
import ../rules/space { Point, point }

with test_tabs

const kite_dials: List<Text> = ["-9.8°", "-0.1°", "303°"]

fn readings(tab: BrowserTab) -> List<Text> { tab.texts(css(".reading")) }

// The point of the window that's this share of the way along a slider.
fn along(tab: BrowserTab, slider: Str, share: F64) -> Point {
  box = tab.bounding_box(slider)
  point(box.x + 8.0 + (box.width - 16.0) * share, box.y + box.height / 2.0)
}

const tilt_handle = 0.43

// This goes by the panel's margin, where there's nothing to press.
fn scroll_to_end(tab: BrowserTab) { touch(tab, [point(4.0, 790.0), point(4.0, 420.0)]) }

test "a swipe up from a dial's track or its handle scrolls the panel, and turns nothing" {
  (dial, share) = each(("Tilt", 0.1), ("Lean", 0.1), ("Spin", 0.1), ("Tilt", tilt_handle))
  tab = open_touch_screen(390, 800)
  start = along(tab, dial, share)
  touch(tab, [start, start - point(0.0, 80.0)])
  wait(500ms)
  expect along(tab, dial, share).y < start.y - 40.0
  expect readings(tab) == kite_dials and tab.is_disabled("Undo")
  tab.reload()
  expect readings(tab) == kite_dials
}

test "a swipe down from the clock's slider scrolls the panel, and leaves the clock" {
  tab = open_touch_screen(390, 800)
  scroll_to_end(tab)
  start = along(tab, "Time of day", 1.0)
  touch(tab, [start, start + point(0.0, 70.0)])
  expect along(tab, "Time of day", 1.0).y > start.y + 40.0 and time_shown(tab) == "11:00"
}

test "a sideways drag of a handle turns the shard, as one step for Undo" {
  tab = open_touch_screen(390, 800)
  start = along(tab, "Tilt", tilt_handle)
  touch(tab, [start, start + point(40.0, 0.0)])
  wait(500ms)
  expect (tab.value("Tilt").to_int() else panic("no tilt")) > 0
  tab.click("Undo")
  expect readings(tab) == kite_dials and tab.is_disabled("Undo")
}
