// A slider for the panel, which a finger can scroll past. The browser's own is set as soon as it's
// touched, so here what a finger sets is held back until it has tapped or gone sideways.
import ./rules/space { Point, point }

// In pixels. A browser has begun to scroll by the time that a finger has gone this far.
const deciding_distance = 16.0

// `wanted` is what a tap would set. A finger that lands on a gliding panel is there to stop it.
data Landing { pointer: Int, start: Point, stops_glide: Bool, wanted: Int? = none }

type Finger = absent | undecided(Landing) | sliding | scrolling

// This runs while the panel is scrolling. The browser doesn't always say when that ends.
pub action glide() {
  restart if running

  await sleep(100ms)
}

pub view Slider(position: Int, on.slide: Int, ...input) {
  var finger = Finger.absent

  fn land(event: PointerEvent) {
    start = point(event.client_x, event.client_y)
    landing = Landing { pointer: event.id, start, stops_glide: glide.running }
    @finger = if event.touch or event.pen { :undecided(landing) } else { :absent }
  }

  fn follow(event: PointerEvent) {
    :undecided(landing) = @finger else return
    way = point(event.client_x, event.client_y) - landing.start
    if event.id != landing.pointer or way.length() < deciding_distance { return }
    @finger = if way.x.abs() > way.y.abs() { :sliding } else { :scrolling }
  }

  fn offer(to: Int) {
    match @finger {
      :absent | :sliding => on.slide(to)
      :undecided(landing) => @finger = :undecided(Landing { ..landing, wanted: to })
      :scrolling => {}
    }
  }

  fn lift() {
    if @finger is :undecided(landing) and not landing.stops_glide and landing.wanted is some(to) {
      on.slide(to)
    }

    @finger = :absent
  }

  // A slider that has the focus gets the arrow keys, in place of the page's shortcuts.
  fn press(event: KeyEvent) {
    @finger = :absent
    if event.key.starts_with("Arrow") { event.stop_propagation() }
  }

  // Once the browser starts to scroll, it cancels the pointer and reports no new ones. But a touch
  // still sets the slider, until it ends.
  <input
    ...
    type="range"
    value={position}
    on.input={offer(value)}
    on.keydown={press(event)}
    on.pointerdown={land(event)}
    on.pointermove={follow(event)}
    on.pointerup={lift()}
    on.pointercancel={@finger = :scrolling}
    on.touchstart={if @finger == :absent { @finger = :scrolling }}
    on.touchend={@finger = :absent}
    on.touchcancel={@finger = :absent}
  />
}
