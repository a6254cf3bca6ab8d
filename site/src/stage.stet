// The canvas that shows the room.
import browser
import ./camera { Camera }
import ./paint/scene { Scene }
import ./paint/wall { Guide }
import ./play
import ./rules/light

var lens = Camera(900.0, 700.0)

live guide = Guide(light.thrown(play.game.puzzle.parts_of(play.game.puzzle.pictures[0])))

live room = Scene {
  time: play.game.puzzle.pictures[0].time,
  mirrors: play.game.mirrors(),
  selected: 0,
  patches: play.patches,
  guide: @guide,
  guide_strength: 1.0,
  warmth: F64(play.matches[0]) / 100.0,
}

fn follow_size(canvas: HTMLCanvasElement) {
  ResizeObserver(_ => {
    box = canvas.get_bounding_client_rect()
    if box.width >= 100.0 and box.height >= 100.0 { @lens = Camera(box.width, box.height) }
  }).observe(canvas)
}

pub view Stage() {
  task repaint {
    restart on @room, @lens

    await next_draw()
    scene.paint(document.element("canvas#room"), @lens, @room)
  }

  <canvas
    id="room"
    role="img"
    aria-label="A dim room, with an empty frame on the wall and mirror shards on the windowsill"
    on.mount={follow_size(element)}
  ></canvas>
}
