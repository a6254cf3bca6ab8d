// A small view of the frame at one picture's hour, whatever the clock says.
import browser
import ./paint/scene
import ./paint/wall { Guide }
import ./play
import ./rules/light
import ./rules/sun { Time }

pub view Glimpse(time: Time, guide: Guide) {
  var surface: HTMLCanvasElement? = none
  live patches = light.thrown(play.game.patches(time))

  task repaint {
    restart on @surface, @patches, guide

    if @surface is some(canvas) { scene.paint_glimpse(canvas, guide, @patches) }
  }

  <canvas class="glimpse" aria-hidden="true" on.mount={@surface = element}></canvas>
}
