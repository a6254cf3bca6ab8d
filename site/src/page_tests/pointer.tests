// Dragging a patch, with the mouse or a finger.
import test_tabs
import ./helpers/opening { open_page, open_touch_screen }
import ./helpers/player { drag, place }
import ./helpers/readouts { camera_of, has_patch, matches, room }
import ./helpers/samples { fresh, kite_start }
import ../rules/space { point }

with test_tabs

test "dragging a patch moves the light, and spinning it finishes the kite" {
  tab = open_page()
  expect matches(tab) == ["0%"]
    and has_patch(tab, kite_start)
    and not has_patch(tab, point(0.0, 1.0))
  place(tab, fresh("Kite"), 0)
  expect matches(tab) == ["100%"]
    and not has_patch(tab, kite_start)
    and has_patch(tab, point(0.0, 1.0))
}

test "a patch that's dragged off the canvas stays in view" {
  tab = open_page()
  lens = camera_of(tab)
  drag(tab, lens.from_wall(kite_start), point(lens.width + 200.0, lens.origin.y))
  expect has_patch(tab, lens.to_wall(point(lens.width - 25.0, lens.origin.y)))
}

test "a second finger is ignored, and a touch that's canceled puts the patch back" {
  tab = open_touch_screen(1280, 800)
  lens = camera_of(tab)
  (from, to) = (lens.from_wall(kite_start), lens.from_wall(point(10.0, 0.0)))
  tab.finger_down(room(), from.x, from.y)
  tab.finger_move(room(), to.x, to.y)
  tab.finger_down(room(), to.x, to.y + 5.0, finger: 2)
  tab.finger_move(room(), to.x + 300.0, to.y, finger: 2)
  tab.finger_up(finger: 2)
  expect has_patch(tab, point(10.0, 0.0)) and not has_patch(tab, kite_start)
  tab.cancel_touch()
  expect not has_patch(tab, point(10.0, 0.0)) and has_patch(tab, kite_start)
}
