// Paints the whole room, from the back to the front.
import browser
import ./desk
import ./marks
import ./strokes { Pen, on_wall }
import ./wall { Guide }
import ./windowsill
import ../camera { Camera }
import ../overlay { Overlay }
import ../rules/light { Mirror, Patch }
import ../rules/polygon { Polygon }
import ../rules/space { point }
import ../rules/sun { Time }

// All that a painting of the room depends on. Each F64 runs from 0 to 1.
pub data Scene {
  time: Time,
  mirrors: List<Mirror>,
  patches: List<Patch?>,
  selected: Int,
  are_home: List<Bool>,
  overlay: Overlay,
  hint: Polygon?,
  glint: F64,
  shower: F64,
  guide: Guide,
  guide_strength: F64,
  warmth: F64,
}

pub fn paint(canvas: HTMLCanvasElement, camera: Camera, scene: Scene) {
  pen = canvas.get_context("2d") else return
  fit(canvas, pen, camera)
  on_wall(pen, camera, () => {
    wall.draw_wall(pen, scene.warmth)
    wall.draw_target(pen, scene.guide, scene.guide_strength)
    desk.draw_desk(pen, scene.warmth)
  })

  windowsill.draw_sill(pen, camera)
  windowsill.draw_shadows(pen, camera, scene.mirrors, sun.ray(scene.time))
  draw_beams(pen, camera, scene)
  on_wall(pen, camera, () => {
    wall.draw_light(pen, light.thrown(scene.patches))
    wall.draw_dots(pen, scene.guide, scene.guide_strength)
    desk.draw_things(pen, scene.warmth, scene.time)
  })

  draw_shards(pen, camera, scene)
  draw_overlay(pen, camera, scene)
}

fn draw_overlay(pen: Pen, camera: Camera, scene: Scene) {
  for layer in scene.overlay.stack(camera, scene.mirrors) {
    match layer {
      :sill_number(shard, at) => marks.draw_number(pen, at, shard + 1, scene.are_home[shard])
      :outlines => draw_outlines(pen, camera, scene)
      :patch_number(shard, at) => marks.draw_number(pen, at, shard + 1, false)
      :knob(_, at) => marks.draw_knob(pen, at)
    }
  }
}

fn draw_outlines(pen: Pen, camera: Camera, scene: Scene) {
  if scene.hint is some(place) { marks.draw_hint(pen, camera, place) }
  if scene.shower < 1.0 { marks.draw_shower(pen, camera, scene.shower) }
  patch = scene.patches[scene.selected] else return
  if scene.glint < 1.0 { marks.draw_glint(pen, camera, patch.whole, scene.glint) }
  if scene.overlay.ring is some(ring) { marks.draw_selection(pen, camera, patch.whole, ring) }
}

fn draw_beams(pen: Pen, camera: Camera, scene: Scene) {
  for i, found in scene.patches {
    patch = found else continue

    // A beam fades as it sinks behind the desk.
    height = ((patch.whole.center().y + 70.0) / 35.0).clamp(0.0, 1.0)
    strength = height * if i == scene.selected { 1.0 } else { 0.5 }
    windowsill.draw_beam(pen, camera, scene.mirrors[i], patch, strength)
  }
}

fn draw_shards(pen: Pen, camera: Camera, scene: Scene) {
  shards = List.filled_by(scene.mirrors.size, i => i)
  for i in shards.sorted_by(i => scene.mirrors[i].face.pivot.z) {
    windowsill.draw_stand(pen, camera, scene.mirrors[i])
    windowsill.draw_glass(pen, camera, scene.mirrors[i], i == scene.selected)
  }
}

// This shows just the inside of the frame.
const glimpse_camera = Camera {
  width: 90.0,
  height: 72.0,
  wall_scale: 1.5,
  sill_scale: 0.0,
  origin: point(45.0, 36.0),
}

pub fn paint_glimpse(canvas: HTMLCanvasElement, guide: Guide, patches: [Patch]) {
  pen = canvas.get_context("2d") else return
  fit(canvas, pen, glimpse_camera)
  on_wall(pen, glimpse_camera, () => wall.draw_glimpse(pen, guide, patches))
}

// Gives the canvas as many pixels as the screen has there, and has the pen work in CSS pixels.
fn fit(canvas: HTMLCanvasElement, pen: Pen, camera: Camera) {
  ratio = min(window.device_pixel_ratio, 2.0)
  width = (camera.width * ratio).round().to_int_clamped(1, 16_000)
  height = (camera.height * ratio).round().to_int_clamped(1, 16_000)
  if canvas.width != width or canvas.height != height {
    canvas.width = width
    canvas.height = height
  }

  pen.set_transform(ratio, 0, 0, ratio, 0, 0)
}
