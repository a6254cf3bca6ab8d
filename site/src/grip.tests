import ./layout { middle_of_number, sill_number_of }
import ./overlay { Tag }
import ./rules/cutting
import ./rules/game { aim }
import ./rules/gift
import ./rules/levels
import ./rules/space { heading }

const lens = Camera(1000.0, 800.0)

fn solved_candle() -> Game {
  var candle = Game(cutting.puzzle_of(levels.all[2].drawings))
  candle.restore(copy candle.puzzle.solution)
  candle
}

fn sight_of(game: Game, time: Time = sun.at(13, 0)) -> Sight { Sight { game, time, camera: lens } }

fn with_ring(game: Game, shard: Int, time: Time = sun.at(13, 0), tags: [Tag] = []) -> Overlay {
  Overlay { selected: shard, ring: ring_of(game.mirrors()[shard], time), tags }
}

fn grip_at(game: Game, pixel: Point, time: Time = sun.at(13, 0)) -> Grip {
  sight_of(game, time: time).grip_at(pixel, with_ring(game, 0, time: time), 2.0)
    else panic("nothing was gripped")
}

test "a small patch can be picked out of the large one that it lies on" {
  candle = solved_candle()
  inner = grip_at(candle, lens.from_wall(point(0.0, 7.0))).shard
  outer = grip_at(candle, lens.from_wall(point(-1.0, 19.0))).shard
  expect (candle.home_of(inner, sun.morning)?.patch.whole.area() else 0.0).is_near(49.0, 1e-6)
  expect inner != outer
  expect sight_of(candle).grip_at(lens.from_wall(point(-45.0, 28.0)), with_ring(candle, 0), 2.0)
    is none
}

test "a patch moves as far as the pointer does, whether it's held on the wall or the sill" {
  var candle = solved_candle()
  on_sill = lens.from_sill(candle.puzzle.shards[1].pivot)
  pixel = each(lens.from_wall(point(2.0, -12.0)), on_sill)
  grip = grip_at(candle, pixel)
  before = sight_of(candle).spot_of(grip.shard) else panic("no patch")
  candle.set(grip.shard, sight_of(candle).dragged(grip, pixel + point(60.0, -40.0)))
  after = sight_of(candle).spot_of(grip.shard) else panic("no patch")
  expect (lens.from_wall(after) - lens.from_wall(before) - point(60.0, -40.0)).length() < 0.5
}

test "a patch that's out of sight comes to the pointer" {
  var candle = solved_candle()
  late = sun.evening
  expect not sight_of(candle, time: late).is_in_view(3)
  grip = grip_at(candle, lens.from_sill(candle.puzzle.shards[3].pivot), time: late)
  candle.set(3, sight_of(candle, time: late).dragged(grip, lens.from_wall(point(5.0, 5.0))))
  after = sight_of(candle, time: late).spot_of(3) else panic("no patch")
  expect (after - point(5.0, 5.0)).length() < 0.05
}

test "the knob follows the pointer round the ring" {
  var candle = solved_candle()
  ring = ring_of(candle.mirrors()[0], sun.at(13, 0)) else panic("no ring")
  grip = grip_at(candle, lens.from_wall(ring.knob))
  goal = ring.outline.corners[each(0..72)]
  candle.set(0, sight_of(candle).dragged(grip, lens.from_wall(goal)))
  turned = ring_of(candle.mirrors()[0], sun.at(13, 0)) else panic("no ring")
  expect (turned.knob - goal).length() < 1e-6 and turned.center == ring.center
}

test "a number is taken all over its disc, from under another only where it shows" {
  sight = sight_of(solved_candle())
  middle = point(100.0, 100.0)
  tags = [(3, middle), (1, middle + point(10.0, 0.0))].map(((shard, pixel)) => Tag {
    shard,
    spot: lens.to_wall(pixel),
  })

  overlay = Overlay { selected: 0, tags }
  taken = [-9.5, -8.5, 0.5, 1.5, 18.5, 19.5].map(
    x => sight.grip_at(middle + point(x, 0.0), overlay, 24.0)?.shard else -1
  )
  expect taken == [-1, 3, 3, 1, 1, -1]
}

test "the knob comes before a number only as far as it's drawn, and is still reached beside one" {
  candle = solved_candle()
  ring = ring_of(candle.mirrors()[0], sun.at(13, 0)) else panic("no ring")
  knob = lens.from_wall(ring.knob)
  tags = [Tag { shard: 2, spot: lens.to_wall(knob + point(12.0, 0.0)) }]
  (x, is_knob) = each((5.0, true), (13.0, true), (14.0, false), (20.0, false), (23.0, true))
  overlay = with_ring(candle, 0, tags: tags)
  grip = sight_of(candle).grip_at(knob + point(x, 0.0), overlay, 24.0) else panic("no grip")
  expect grip.shard == if is_knob { 0 } else { 2 }
  expect (grip.hold is :spinning(_)) == is_knob
}

// A disc that's drawn over the room, and what a press on it should do.
data Disc { middle: Point, radius: F64, shard: Int, spins: Bool = false }

// The ringed shard is aimed so that its knob falls among the sill's numbers, and a patch's number
// is put there too. On the narrowest canvases, the sill's own numbers overlap.
test "a press on a number or the knob takes the one that's drawn on top" (
  w: u8,
  h: u8,
  x: i8,
  y: i8,
) {
  view = Camera(100.0 + F64(w) * 5.0, 170.0 + F64(h) * 3.0)
  var game = Game(gift.studio())
  on_sill = game.mirrors().map(glass => middle_of_number(sill_number_of(view, glass)))
  ringed = Int(w) % on_sill.size
  near = on_sill[Int(h) % on_sill.size] + point(F64(x), F64(y)) / 6.0
  aim(edit game, ringed, view.to_wall(near), sun.noon)
  if ring_of(game.mirrors()[ringed], sun.noon) is some(ring) {
    aim(edit game, ringed, view.to_wall(near) + ring.center - ring.knob, sun.noon)
  }

  (tagged, on_wall) =
    ((ringed + 3) % on_sill.size, middle_of_number(near + point(F64(y), F64(x)) / 8.0))
  var drawn = List.filled_by(on_sill.size, i => Disc { middle: on_sill[i], radius: 9.0, shard: i })
  drawn.push(Disc { middle: on_wall, radius: 9.0, shard: tagged })

  // A shard that's aimed too low throws nothing, and has no knob.
  if ring_of(game.mirrors()[ringed], sun.noon) is some(ring) {
    drawn.push(Disc { middle: view.from_wall(ring.knob), radius: 13.5, shard: ringed, spins: true })
  }

  sight = Sight { game, time: sun.noon, camera: view }
  tags = [Tag { shard: tagged, spot: view.to_wall(on_wall) }]
  overlay = with_ring(game, ringed, time: sun.noon, tags: tags)
  for disc in drawn {
    for i in 0..12 {
      pixel = disc.middle + heading(F64(i) * 30.0) * (disc.radius * [0.3, 0.99][i % 2])
      top = drawn.last_where(it => (it.middle - pixel).length() <= it.radius) else panic("no disc")
      grip = sight.grip_at(pixel, overlay, [16.0, 24.0][i / 6]) else panic("nothing was gripped")
      expect grip.shard == top.shard and (grip.hold is :spinning(_)) == top.spins
    }
  }
}
