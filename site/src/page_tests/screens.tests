// The layout, in windows of many sizes.
import test_tabs { BrowserTab, css, wait }
import ./helpers/opening { open_level, open_page, open_touch_screen }
import ./helpers/player { place, ring_at, touch }
import ./helpers/readouts { camera_of, color_at, is_lit, matches, room }
import ./helpers/samples { fresh, knob_color }
import ../camera { Camera }
import ../layout { knob_radius, number_radius, sill_number_of }
import ../rules/mirror { Setting }
import ../rules/space { Point, point }
import ../rules/sun

with test_tabs

test "the page fits a phone either way up, with the room in full view" {
  (width, height) = each((360, 740), (740, 360))
  tab = open_level("Wings")
  tab.resize(width, height)
  wait(50ms)
  expect not tab.overflows_horizontally(css("html"))
    and not tab.overflows_horizontally(css("aside"))
  box = tab.bounding_box(room())
  expect box.height >= 340.0 and box.y + box.height <= F64(height)
}

test "Kite starts with all of its patch and its knob in view, and can be won from there" {
  (width, height) = each((360, 740), (390, 800), (740, 360), (1280, 800))
  (tab, game, time) = (open_page(), fresh("Kite"), sun.at(11, 0))
  tab.resize(width, height)
  wait(50ms)
  lens = camera_of(tab)
  patch = game.patches(time)[0]?.whole else panic("the shard throws nothing")
  for corner in patch.corners {
    pixel = lens.from_wall(corner)
    expect 0.0 < pixel.x < lens.width and 0.0 < pixel.y < lens.height

    // This is inside the outline, and short of the frame's molding.
    expect is_lit(tab, corner.mix(patch.center(), 0.15))
  }

  knob = ring_at(game, 0, game.settings[0], time).knob
  for way in [point(1.0, 0.0), point(0.0, -1.0), point(-1.0, 0.0)] {
    expect color_at(tab, knob + way * (9.5 / lens.wall_scale)) == knob_color
  }

  expect matches(tab) == ["0%"]
  place(tab, game, 0)
  expect matches(tab) == ["100%"]
}

// The frame is 60 by 48 centimeters, and keeps that shape if the canvas isn't stretched.
fn expect_room_to_fit(tab: BrowserTab, width: Int, height: Int) {
  box = tab.bounding_box(room())
  expect camera_of(tab).wall_scale * 60.0 >= 100.0
  expect tab.attribute(room(), "width") == "{box.width.round()}"
  expect tab.attribute(room(), "height") == "{box.height.round()}"
  expect box.x == 0.0 and box.y == 0.0 and box.width <= F64(width) and box.height <= F64(height)
}

fn win_kite_by_finger(tab: BrowserTab) {
  (lens, game, time) = (camera_of(tab), fresh("Kite"), sun.at(11, 0))
  (start, solution) = (game.settings[0], game.puzzle.solution[0])
  goal = ring_at(game, 0, solution, time)
  aimed = ring_at(game, 0, Setting { ..solution, spin: start.spin }, time)
  touch(tab, [ring_at(game, 0, start, time).center, goal.center].map(it => lens.from_wall(it)))
  touch(tab, [aimed.knob, goal.knob].map(it => lens.from_wall(it)))
  expect matches(tab) == ["100%"]
}

test "in a small, wide window the room is in proportion, and a finger can win Kite" {
  (width, height) = each((360, 340), (390, 370), (412, 380), (480, 320), (320, 300))
  tab = open_touch_screen(width, height)
  expect_room_to_fit(tab, width, height)
  win_kite_by_finger(tab)
}

test "a finger can win Kite once a phone's screen has been split" {
  tab = open_touch_screen(360, 740)
  tab.resize(360, 340)
  wait(50ms)
  expect_room_to_fit(tab, 360, 340)
  win_kite_by_finger(tab)
}

fn is_on_canvas(lens: Camera, pixel: Point, radius: F64) -> Bool {
  radius <= pixel.x <= lens.width - radius and radius <= pixel.y <= lens.height - radius
}

// These go by the least sizes, and by each side of the widths at which the layout changes.
const widths = [320, 360, 412, 452, 479, 480, 481, 600, 896, 897, 2560]
const heights = [300, 320, 380, 479, 600, 1440]

test "from 320 by 300 up, the whole room is in view, and every control can be scrolled to" {
  set_time_limit(120s)
  title = each("Kite", "Hat trick")
  (tab, game) = (open_level(title), fresh(title))
  for width in widths {
    for height in heights {
      tab.resize(width, height)
      wait(20ms)
      expect_room_to_fit(tab, width, height)
      lens = camera_of(tab)
      for glass in game.mirrors() {
        expect is_on_canvas(lens, sill_number_of(lens, glass), number_radius)
      }

      if title == "Kite" {
        knob = ring_at(game, 0, game.settings[0], sun.at(11, 0)).knob
        expect is_on_canvas(lens, lens.from_wall(knob), knob_radius)
      }

      expect not tab.overflows_horizontally(css("html, aside"))
      panel = tab.bounding_box(css("aside"))
      expect not panel.overlaps(tab.bounding_box(room()))
        and panel.y + panel.height < F64(height) + 0.1
      for control in tab.bounding_boxes(css("aside :is(button, input)")) {
        expect control.height <= panel.height and control.width >= 24.0
        expect panel.x <= control.x and control.x + control.width <= F64(width)
      }
    }
  }
}

test "in the smallest windows, the notice, the dialogs and the Studio's controls fit too" {
  (width, height) = each((320, 300), (480, 300))
  tab = open_touch_screen(width, height)
  tab.type("Time of day", "{sun.noon}")
  expect not tab.overflows_horizontally(css(".stage, .notice p"))
  expect tab.bounding_box(css(".notice p")).y > camera_of(tab).from_wall(point(0.0, -24.0)).y
  tab.click("Go to 11:00")
  for (opener, closer) in [
    ("How to play", "Close"), ("Levels", "Studio"), ("Start over", "Scatter it"),
  ] {
    tab.press_in("Spin", "right")
    tab.click(opener)
    box = tab.bounding_box(css("dialog"))
    expect box.x >= 0.0 and box.x + box.width <= F64(width)
    expect box.y >= 0.0 and box.y + box.height <= F64(height)
    expect not tab.overflows_horizontally(css("html, aside, dialog"))
    tab.click(closer)
  }
}

test "even in a window that's under the limit, the room isn't stretched" {
  tab = open_page()
  tab.resize(240, 150)
  wait(50ms)
  box = tab.bounding_box(room())
  expect tab.attribute(room(), "width") == "{box.width.round()}"
  expect tab.attribute(room(), "height") == "{box.height.round()}"
}

test "the pointer still finds its patch once the window has changed size" {
  tab = open_page()
  tab.resize(390, 800, pixel_ratio: 2.0)
  wait(50ms)
  place(tab, fresh("Kite"), 0)
  expect matches(tab) == ["100%"]
}

test "on a phone, a win scrolls the way onward into view" {
  tab = open_page()
  tab.resize(390, 700)
  tab.scroll_by(css("aside"), 0.0, 900.0)
  place(tab, fresh("Kite"), 0)
  wait(1s)
  expect tab.bounding_box("Next level").y >= tab.bounding_box(room()).height
}
