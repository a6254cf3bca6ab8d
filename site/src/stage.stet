// The canvas that shows the room, and takes the pointer.
import browser
import ./camera { Camera }
import ./cheer
import ./clock
import ./grip { Sight }
import ./hint
import ./notice { Notice }
import ./overlay { Overlay }
import ./paint/scene { Scene }
import ./paint/wall { Guide }
import ./play
import ./rules/light
import ./rules/space { Point, point }

// A press that moves less than this many pixels only selects a shard.
const least_drag = 3.0

data Press { pointer: Int, start: Point, has_moved: Bool = false }

var lens = Camera(900.0, 700.0)
var press: Press? = none
var is_over_handle = false

// A trackpad turns the wheel by less than a degree at a time, so what's left over is kept.
var wheel_degrees = 0.0

pub live guides =
  play.puzzle.pictures.map(picture => Guide(light.thrown(play.puzzle.parts_of(picture))))

live overlay =
  Overlay(play.game, clock.time, play.patches, play.selected, play.is_won, clock.is_moving)

live room = Scene {
  time: clock.time,
  mirrors: play.game.mirrors(),
  patches: play.patches,
  selected: play.selected,
  are_home: play.are_home,
  overlay: @overlay,
  hint: hint.outline,
  glint: cheer.glint,
  shower: cheer.shower,
  guide: play.nearest.map(i => @guides[i]) else Guide {},
  guide_strength: if play.is_won {
    0.0
  } else if @closeness == 1.0 {
    1.0
  } else {
    @closeness * 0.5
  },
  warmth: F64(play.nearest.map(i => play.matches[i]) else 60) / 100.0 * @closeness,
}

// This is 1 at a picture's hour, and falls to 0 in the 40 minutes on either side.
live closeness = match play.nearest {
  some(i) => max(0.0, 1.0 - F64((play.puzzle.pictures[i].time - clock.time).abs()) / 2400.0)
  none => 1.0
}

pub fn sight() -> Sight { Sight { game: play.game, time: clock.time, camera: @lens } }

fn grip_under(event: PointerEvent, shown: Overlay) -> grip.Grip? {
  reach = if event.touch { 24.0 } else { 16.0 }
  sight().grip_at(point(event.x, event.y), shown, reach)
}

// A second finger is ignored while the first holds something.
fn pick_up(event: PointerEvent) {
  if event.button != 0 or play.held is not none { return }
  shown = @overlay
  seen = grip_under(event, shown) else return

  // A clock that's being wound jumps to its hour, so the grip is measured again there. If that
  // carries a patch from under the pointer, it comes back as it's dragged.
  clock.halt()
  play.grab(
    if grip_under(event, shown) is some(now) and now.shard == seen.shard { now } else { seen }
  )
  @press = Press { pointer: event.id, start: point(event.x, event.y) }
}

fn is_holding(event: PointerEvent) -> Bool { play.held is not none and @press?.pointer == event.id }

fn drag(event: PointerEvent) {
  if play.held is none { @is_over_handle = grip_under(event, @overlay) is not none }
  if is_holding(event) and edit @press is some(press) and play.held is some(held) {
    pixel = point(event.x, event.y)
    if (pixel - press.start).length() >= least_drag { press.has_moved = true }
    if press.has_moved { play.adjust(sight().dragged(held, pixel)) }
  }
}

fn spin_by_wheel(event: PointerEvent) {
  if event.ctrl { return }
  event.prevent_default()
  @wheel_degrees += event.dy / 25.0
  whole = @wheel_degrees.trunc().to_int_clamped(-360, 360)
  @wheel_degrees -= @wheel_degrees.trunc()
  if whole != 0 { play.nudge(play.setting.nudged(spin: whole)) }
}

fn follow_size(canvas: HTMLCanvasElement) {
  ResizeObserver(_ => {
    box = canvas.get_bounding_client_rect()
    if box.width > 0.0 and box.height > 0.0 { @lens = Camera(box.width, box.height) }
  }).observe(canvas)
}

pub view Stage() {
  task repaint {
    restart on @room, @lens

    await next_draw()
    scene.paint(document.element("canvas#room"), @lens, @room)
  }

  <div class="stage">
    <canvas
      id="room"
      role="img"
      aria-label="A dim room, with a frame on the wall and mirror shards on the windowsill"
      class.can-grab={@is_over_handle}
      class.grabbing={play.held is not none}
      on.mount={follow_size(element)}
      on.pointerdown={pick_up(event)}
      on.pointermove={drag(event)}
      on.pointerup={if is_holding(event) { play.finish_move() }}
      on.wheel={spin_by_wheel(event)}
      on.pointercancel={if is_holding(event) { play.cancel_move() }}
    ></canvas>
    <Notice/>
  </div>
}
