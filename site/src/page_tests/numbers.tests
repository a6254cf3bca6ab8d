// These read the patches' numbers back from the canvas.
import test_tabs { BrowserTab, wait }
import ./helpers/opening { choose, open_level, open_saved, open_touch_screen }
import ./helpers/player { click_at, dials, drag, place, point_to, ring_at }
import ./helpers/readouts { camera_of, pixel_color, room, selected }
import ./helpers/samples { fresh, fresh_studio, knob_color }
import ../layout { sill_number_of }
import ../rules/brightness
import ../rules/game { Game, aim, opening_time }
import ../rules/mirror { Setting }
import ../rules/space { Point, point }
import ../rules/sun { Time }

with test_tabs

const ink = (42, 28, 20)

fn middle_of(tab: BrowserTab, game: Game, shard: Int, time: Time) -> Point {
  patch = game.patches(time)[shard] else panic("the shard throws nothing")
  camera_of(tab).from_wall(patch.whole.center())
}

// A number is on a dark disc, which shows on both sides of it.
fn has_disc(tab: BrowserTab, pixel: Point) -> Bool {
  [-6.0, 6.0].all(x => pixel_color(tab, pixel + point(x, 0.0)) == ink)
}

// The shards whose patches have a number at their middles, counting from 1.
fn numbered(tab: BrowserTab, game: Game, time: Time) -> List<Int> {
  List
    .filled_by(game.settings.size, i => i + 1)
    .filter(number => has_disc(tab, middle_of(tab, game, number - 1, time)))
}

fn glyph_at(tab: BrowserTab, pixel: Point) -> List<Int> {
  middle = point(pixel.x.round(), pixel.y.round())
  List.filled_by(35, i => pixel_color(tab, middle + point(F64(i % 5 - 2), F64(i / 5 - 3))).0)
}

test "each patch starts with its own shard's number, as that's written on the sill" {
  set_time_limit(120s)
  (title, game) = each(("Sailboat", fresh("Sailboat")), ("Studio", fresh_studio()))
  (tab, time) = (open_level(title), opening_time(game.puzzle))
  shards = List.filled_by(game.settings.size, i => i)
  expect numbered(tab, game, time) == shards.map(i => i + 1)
  on_sill = game.mirrors().map(glass => glyph_at(tab, sill_number_of(camera_of(tab), glass)))
  expect Set.of(on_sill).size == shards.size
  for shard in shards {
    expect glyph_at(tab, middle_of(tab, game, shard, time)) == on_sill[shard]
  }
}

test "a drag that starts on a number aims that shard" {
  (tab, game) = (open_level("Sailboat"), fresh("Sailboat"))
  before = dials(tab)
  start = middle_of(tab, game, 1, sun.at(10, 30))
  drag(tab, start, start + point(60.0, 0.0))
  after = dials(tab)
  expect after[0] == before[0] and after[2] == before[2] and after[1] != before[1]
  expect after[1].ends_with(" {game.settings[1].spin}°")
}

test "a press on a number that moves by 2 pixels only selects its shard, and N goes on from there" {
  (tab, game) = (open_level("Sailboat"), fresh("Sailboat"))
  before = dials(tab)
  start = middle_of(tab, game, 1, sun.at(10, 30))
  point_to(tab, start)
  tab.pointer_down()
  point_to(tab, start + point(2.0, 0.0))
  tab.pointer_up()
  expect selected(tab) == "2" and tab.is_disabled("Undo")
  for next in ["3", "1"] {
    tab.press("n")
    expect selected(tab) == next
  }

  expect dials(tab) == before
}

test "a drag from Hat trick's 8 aims shard 8, though it's on the smaller patch of shard 7" {
  (tab, game) = (open_level("Hat trick"), fresh("Hat trick"))
  before = dials(tab)
  start = middle_of(tab, game, 7, sun.at(10, 30))
  drag(tab, start, start - point(60.0, 0.0))
  after = dials(tab)
  expect after[..7] == before[..7] and after[7] != before[7]
  expect after[7].ends_with(" {game.settings[7].spin}°")
}

test "on a phone, a touch on the Studio's 2 aims shard 2, and one on the knob by it spins shard 1" {
  (tab, game) = (open_touch_screen(390, 800), fresh_studio())
  choose(tab, "Studio")
  wait(50ms)
  before = dials(tab)
  knob = camera_of(tab).from_wall(ring_at(game, 0, game.settings[0], sun.noon).knob)
  (shard, start) = each((0, knob), (1, middle_of(tab, game, 1, sun.noon)))
  tab.finger_down(room(), start.x, start.y)
  tab.finger_move(room(), start.x + 40.0, start.y + 10.0)
  tab.finger_up()
  after = dials(tab)
  expect List.filled_by(7, i => i).filter(i => after[i] != before[i]) == [shard]
  (was, now) = (before[shard].cut_last(' '), after[shard].cut_last(' '))
  expect (was.0 == now.0, was.1 == now.1) == (shard == 0, shard == 1)
}

test "while the clock runs, a press where a number was takes the smallest patch there" {
  (tab, game) = (open_level("Hat trick"), fresh("Hat trick"))
  start = middle_of(tab, game, 7, sun.at(10, 30))
  tab.click("Let the clock run")
  click_at(tab, start)
  expect selected(tab) == "7"
}

test "a number goes when its patch is in place" {
  var game = fresh("Sailboat")
  tab = open_level("Sailboat")
  steps: List<(Int, List<Int>)> = [(1, [1, 3]), (0, [3]), (2, [])]
  for (shard, left) in steps {
    place(tab, game, shard)
    game.set(shard, game.puzzle.solution[shard])
    wait(1s)
    expect numbered(tab, game, sun.at(10, 30)) == left
  }
}

test "a win takes the number off a patch that isn't quite in place" {
  var game = fresh("Sailboat")
  game.restore(copy game.puzzle.solution)
  game.set(0, game.settings[0].nudged(tilt: 1))
  expect numbered(open_saved("Sailboat", game), game, sun.at(10, 30)).is_empty()
  aim(edit game, 1, point(-39.0, 3.0), sun.at(10, 30))
  expect numbered(open_saved("Sailboat", game), game, sun.at(10, 30)) == [1, 2]
}

// In its first moments the clock moves a patch by much less than the disc's width.
test "the numbers go while the clock runs" {
  (tab, game) = (open_level("Sailboat"), fresh("Sailboat"))
  tab.click("Let the clock run")
  expect numbered(tab, game, sun.at(10, 30)).is_empty()
  tab.click("Stop the clock")
  expect numbered(tab, game, sun.at(10, 30)) == [1, 2, 3]
}

test "in the studio, a patch in the frame has a number only while it's blocked" {
  var game = fresh_studio()
  tab = open_level("Studio")
  for (tilt, lean, spin, is_blocked) in [(-680, 1880, 98, false), (-610, 3170, 205, true)] {
    for (dial, value) in [("Tilt", tilt), ("Lean", lean), ("Spin", spin)] {
      tab.type(dial, "{value}")
    }

    game.set(0, Setting { tilt, lean, spin })
    patch = game.patches(sun.noon)[0] else panic("the shard throws nothing")
    expect brightness.frame().contains(patch.whole.center()) and patch.is_blocked() == is_blocked
    expect numbered(tab, game, sun.noon)
      == List.filled_by(7, i => i + 1)[if is_blocked { 0 } else { 1 }..]
  }
}

test "a patch that's sunk behind the desk has no number" {
  var game = fresh("Kite")
  height = each(-32.0, -44.0)
  aim(edit game, 0, point(0.0, height), sun.at(11, 0))
  expect numbered(open_saved("Kite", game), game, sun.at(11, 0)).size
    == if height > -36.0 { 1 } else { 0 }
}

test "a number lies under the knob" {
  var game = fresh("Sailboat")
  time = sun.at(10, 30)
  knob = ring_at(game, 0, game.settings[0], time).knob
  aim(edit game, 1, knob, time)
  tab = open_saved("Sailboat", game)
  middle = middle_of(tab, game, 1, time)
  expect (middle - camera_of(tab).from_wall(knob)).length() < 2.0
  expect pixel_color(tab, middle + point(0.0, 8.0)) == knob_color
  tab.click("Shard 3")
  expect has_disc(tab, middle)
}

test "in a pile, the number on top is that of the patch that a press takes" {
  var game = fresh("Sailboat")
  time = sun.at(10, 30)
  for shard in 0..3 { aim(edit game, shard, point(0.0, 10.0), time) }
  tab = open_saved("Sailboat", game)
  click_at(tab, camera_of(tab).from_wall(point(0.0, 10.0)))
  taken = selected(tab).to_int() else panic("no shard")
  expect glyph_at(tab, middle_of(tab, game, taken - 1, time))
    == glyph_at(tab, sill_number_of(camera_of(tab), game.mirrors()[taken - 1]))
}
