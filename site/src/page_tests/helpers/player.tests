// Plays the page with the pointer, the keys and the dials, as a person does.
import test_tabs { BrowserTab, css }
import ./readouts { camera_of, readings, room }
import ../../grip
import ../../layout
import ../../rules/game { Game, aim }
import ../../rules/light { Mirror }
import ../../rules/mirror { Setting }
import ../../rules/puzzle { Puzzle }
import ../../rules/space { Point, point }
import ../../rules/sun { Time }

pub fn point_to(tab: BrowserTab, pixel: Point) { tab.point_at(room(), pixel.x, pixel.y) }

pub fn click_at(tab: BrowserTab, pixel: Point) {
  point_to(tab, pixel)
  tab.pointer_down()
  tab.pointer_up()
}

pub fn drag(tab: BrowserTab, from: Point, to: Point) {
  point_to(tab, from)
  tab.pointer_down()
  if (to - from).length() < 5.0 { point_to(tab, from + 20.0) }
  point_to(tab, to)
  tab.pointer_up()
}

// Puts a finger down at the first of these points of the window, and lifts it at the last.
pub fn touch(tab: BrowserTab, path: [Point]) {
  tab.finger_down(css("main"), path[0].x, path[0].y)
  for pixel in path[1..] { tab.finger_move(css("main"), pixel.x, pixel.y) }
  tab.finger_up()
}

pub fn ring_at(game: Game, shard: Int, setting: Setting, time: Time) -> layout.Ring {
  layout.ring_of(Mirror(game.puzzle.shards[shard], setting), time)
    else panic("the shard throws nothing")
}

// Drags a shard that hasn't been touched yet to its place, and then spins it by its knob. The clock
// has to show the hour of the first picture that the shard serves.
pub fn place(tab: BrowserTab, game: Game, shard: Int) {
  lens = camera_of(tab)
  time = game.home_of(shard, sun.morning)?.time else panic("the shard has no place")
  (start, solution) = (game.settings[shard], game.puzzle.solution[shard])
  goal = ring_at(game, shard, solution, time)
  stand = lens.from_sill(game.puzzle.shards[shard].pivot)
  if (grip.Sight { game, time, camera: lens }).is_in_view(shard) {
    // The stand is near the edge of the window, so a long way takes several drags.
    way = lens.from_wall(goal.center) - lens.from_wall(ring_at(game, shard, start, time).center)
    drags = max(way.x.abs() / 100.0, way.y / 50.0).ceil().to_int_clamped(1, 50)
    for _ in 0..drags { drag(tab, stand, stand + way / F64(drags)) }
  } else {
    drag(tab, stand, lens.from_wall(goal.center))
  }

  // A shape that looks the same from two sides may have settled already.
  var aimed = copy game
  aim(edit aimed, shard, goal.center, time)
  if aimed.settle(shard, time) { return }

  knob = ring_at(game, shard, Setting { ..solution, spin: start.spin }, time).knob
  drag(tab, lens.from_wall(knob), lens.from_wall(goal.knob))
}

// Places every shard of a puzzle that hasn't been touched yet.
pub fn win(tab: BrowserTab, game: Game) {
  for picture in game.puzzle.pictures {
    tab.type("Time of day", "{picture.time}")
    for shard in 0..game.settings.size {
      if game.home_of(shard, sun.morning)?.time == picture.time { place(tab, game, shard) }
    }
  }
}

fn select(tab: BrowserTab, shard: Int) { tab.click(css(".picker button", text: "{shard + 1}")) }

// The tilt, lean and spin of every shard.
pub fn dials(tab: BrowserTab) -> List<Text> {
  var rows = List<Text>()
  for shard in reverse 0..tab.count(css(".picker button")) {
    select(tab, shard)
    rows.insert(0, readings(tab).join(" "))
  }

  rows
}

// Each of the ways to turn a shard.
pub type Move = aim_key | spin_key | wheel | dial | drag

// This doesn't wait for a move to end.
pub fn make(tab: BrowserTab, puzzle: Puzzle, shard: Int, move: Move) {
  select(tab, shard)
  match move {
    :aim_key => tab.press("up")
    :spin_key => tab.press("e")
    :wheel => tab.scroll_by(room(), 0.0, 100.0)
    :dial => tab.press_in("Lean", "right")
    :drag => {
      stand = camera_of(tab).from_sill(puzzle.shards[shard].pivot)
      drag(tab, stand, stand + point(10.0, -20.0))
    }
  }
}

pub fn code_in(link: Str) -> Text { link.cut('=').1 else panic("the link has no code") }

// Presses "Copy a link" in the Studio, and returns the picture's code.
pub fn copy_link(tab: BrowserTab) -> Text {
  tab.set_clipboard("")
  tab.click("Copy a link")
  code_in(tab.copied() else "")
}

// Aims the Studio's first shard into the frame, which makes the sample picture.
pub fn aim_sample(tab: BrowserTab) {
  tab.type("Tilt", "-680")
  tab.type("Lean", "1880")
}

// Places the shards of Growing's 11:00 picture, and returns their numbers.
pub fn place_mornings(tab: BrowserTab, game: Game) -> List<Int> {
  mornings =
    List.filled_by(7, i => i).filter(i => game.home_of(i, sun.morning)?.time == sun.at(11, 0))
  for shard in mornings { place(tab, game, shard) }
  mornings
}
