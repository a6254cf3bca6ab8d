// In Hard 1, some shards serve both pictures.
import test_tabs { BrowserTab, css, wait }
import ./helpers/opening { open_page, open_saved }
import ./helpers/player { point_to, ring_at }
import ./helpers/readouts { camera_of, color_at, glimpse_color, time_shown }
import ./helpers/samples { fresh_endless, hint_color }
import ../rules/game { Game }
import ../rules/mirror { Setting }
import ../rules/polygon { Polygon }
import ../rules/space { Point, point }
import ../rules/sun { Time }

with test_tabs

const early = sun.at(12, 20)
const late = sun.at(13, 20)

fn place_of(game: Game, shard: Int, picture: Int) -> Polygon? {
  game.puzzle.parts_of(game.puzzle.pictures[picture])[shard]?.whole
}

// The first shard that's in just those pictures.
fn serving(game: Game, first: Bool, second: Bool) -> Int {
  List.filled_by(6, i => i).first_where(i => {
    (place_of(game, i, 0) is not none) == first and (place_of(game, i, 1) is not none) == second
  }) else panic("there's no such shard")
}

fn is_outlined(tab: BrowserTab, place: Polygon?) -> Bool {
  (place else panic("it has no place")).edges()
    .all(it => color_at(tab, it.from.mix(it.to, 0.5)) == hint_color)
}

fn hint_at(tab: BrowserTab, time: Time) {
  tab.type("Time of day", "{time}")
  tab.click("Hint")
  wait(1s)
}

// Spins a shard as it belongs, and drags it to `miss` from its place at that hour without letting
// go.
fn carry(tab: BrowserTab, game: Game, shard: Int, time: Time, miss: Point) {
  solution = game.puzzle.solution[shard]
  tab.type("Spin", "{solution.spin}")
  wait(500ms)
  var spun = copy game
  spun.set(shard, Setting { ..game.settings[shard], spin: solution.spin })
  number = (spun.patches(time)[shard] else panic("no patch")).whole.center()
  way = ring_at(game, shard, solution, time).center
    - ring_at(game, shard, spun.settings[shard], time).center
  point_to(tab, camera_of(tab).from_wall(number))
  tab.pointer_down()
  point_to(tab, camera_of(tab).from_wall(number + way + miss))
}

test "Hint and settling go by the nearest of a shard's two pictures, and the earlier on a tie" {
  set_time_limit(120s)
  (tab, game) = (open_page(address: "/?puzzle=hard-1"), fresh_endless("hard-1"))
  shard = serving(game, true, true)
  tab.click("Shard {shard + 1}")
  hint_at(tab, late)
  expect time_shown(tab) == "13:20" and is_outlined(tab, place_of(game, shard, 1))

  carry(tab, game, shard, late, point(1.5, 1.0))
  expect tab.count(css(".picker .home")) == 0
  tab.pointer_up()
  tab.type("Time of day", "{early}")
  expect tab.is_visible("Shard {shard + 1}, in place")
  expect color_at(tab, place_of(game, shard, 0)?.center() else panic("no place")).0 > 200

  tab.click("Undo")
  hint_at(tab, sun.at(12, 50))
  expect time_shown(tab) == "12:20" and is_outlined(tab, place_of(game, shard, 0))
  hint_at(tab, sun.at(12, 55))
  expect time_shown(tab) == "13:20" and is_outlined(tab, place_of(game, shard, 1))
}

test "for a shard that serves one picture, Hint always goes to that one's hour" {
  (tab, game) = (open_page(address: "/?puzzle=hard-1"), fresh_endless("hard-1"))
  (picture, hour) = each((0, "12:20"), (1, "13:20"))
  shard = serving(game, picture == 0, picture == 1)
  tab.click("Shard {shard + 1}")
  for time in [early, sun.at(12, 50), late] {
    hint_at(tab, time)
    expect time_shown(tab) == hour and is_outlined(tab, place_of(game, shard, picture))
  }
}

// A setting near the shard's place, and another a press of the Lean dial away. The first is closer
// at the earlier hour and the second at the later, and both are near enough to settle at either.
fn crossing(game: Game, shard: Int) -> Setting {
  var tried = copy game
  for i in 0..6561 {
    from = game.puzzle.solution[shard].nudged(tilt: i % 81 - 40, spin: i / 81 % 9 - 4)
    first = Setting { ..from, lean: from.lean / 10 * 10 }.nudged(lean: (i / 729 - 4) * 10)
    gaps = [first, first.nudged(lean: 10)].flat_map(setting => {
      tried.set(shard, setting)
      [tried.gap_of(shard, early), tried.gap_of(shard, late)]
    })

    if gaps.all(gap => gap < 2.5) and gaps[0] < gaps[2] and gaps[3] < gaps[1] { return first }
  }

  panic("no nudge is toward one place and away from the other")
}

test "a nudge toward one place and away from the other settles only at the first one's hour" {
  var game = fresh_endless("hard-1")
  shard = serving(game, true, true)
  game.set(shard, crossing(game, shard))
  tab = open_saved("hard-1", game)
  tab.visit("/?puzzle=hard-1")
  time = each(early, late)
  tab.type("Time of day", "{time}")
  tab.click("Shard {shard + 1}")
  tab.press_in("Lean", "right")
  wait(500ms)
  expect tab.is_enabled("Undo")
    and tab.count(css(".picker .home")) == if time == late { 1 } else { 0 }
}

test "both small views follow a drag before it's let go, and the clock changes neither" {
  set_time_limit(120s)
  (tab, game) = (open_page(address: "/?puzzle=hard-1"), fresh_endless("hard-1"))
  shard = serving(game, true, true)
  spots = [0, 1].map(i => place_of(game, shard, i)?.center() else panic("no place"))
  tab.click("Shard {shard + 1}")
  expect [0, 1].all(i => glimpse_color(tab, i, spots[i]).0 < 100)
  carry(tab, game, shard, early, point(0.5, 0.0))
  expect [0, 1].all(i => glimpse_color(tab, i, spots[i]).0 > 200) and time_shown(tab) == "12:20"
  tab.pointer_up()

  before = sample_views(tab)
  tab.click("Let the clock run")
  wait(1s)
  expect time_shown(tab) != "12:20" and sample_views(tab) == before
}

fn sample_views(tab: BrowserTab) -> List<(Int, Int, Int)> {
  List.filled_by(
    96,
    i => glimpse_color(tab, i / 48, point(F64(i % 8) - 3.5, F64(i / 8 % 6) - 2.5) * 7.0),
  )
}
