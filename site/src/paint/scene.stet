// Paints the whole room, from the back to the front.
import browser
import ./pen { Pen, on_wall }
import ./wall { Guide }
import ../camera { Camera }
import ../rules/light { Patch }

// All that a painting of the room depends on. The strength and the warmth run from 0 to 1.
pub data Scene { patches: List<Patch?>, guide: Guide, guide_strength: F64, warmth: F64 }

pub fn paint(canvas: HTMLCanvasElement, camera: Camera, scene: Scene) {
  pen = canvas.get_context("2d") else return
  fit(canvas, pen, camera)
  on_wall(pen, camera, () => {
    wall.draw_wall(pen, scene.warmth)
    wall.draw_target(pen, scene.guide, scene.guide_strength)
    wall.draw_light(pen, light.thrown(scene.patches))
    wall.draw_dots(pen, scene.guide, scene.guide_strength)
  })
}

// Gives the canvas as many pixels as the screen has there, and has the pen work in CSS pixels.
fn fit(canvas: HTMLCanvasElement, pen: Pen, camera: Camera) {
  ratio = min(window.device_pixel_ratio, 2.0)
  width = (camera.width * ratio).round().to_int_clamped(1, 16_000)
  height = (camera.height * ratio).round().to_int_clamped(1, 16_000)
  if canvas.width != width or canvas.height != height {
    canvas.width = width
    canvas.height = height
  }

  pen.set_transform(ratio, 0, 0, ratio, 0, 0)
}
