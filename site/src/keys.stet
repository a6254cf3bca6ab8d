// Playing from the keyboard.
import widgets/shortcuts { Command }
import ./clock
import ./hint
import ./hours
import ./play
import ./rules/space { point }
import ./stage
import ./steps

pub type Deed =
  | move(x: F64, y: F64)
  | spin(degrees: Int)
  | next_shard
  | hint
  | clock
  | undo
  | cancel

fn command(id: Deed, label: Str, keys: shortcuts.Keys) -> Command<Deed> {
  Command { id, label, keys }
}

pub const commands: List<Command<Deed>> = [
  command(:move(-1.0, 0.0), "Aim left", "left"),
  command(:move(1.0, 0.0), "Aim right", "right"),
  command(:move(0.0, 1.0), "Aim up", "up"),
  command(:move(0.0, -1.0), "Aim down", "down"),
  command(:spin(-3), "Spin counterclockwise", "q"),
  command(:spin(3), "Spin clockwise", "e"),
  command(:next_shard, "Next shard", "n"),
  command(:hint, "Hint", "h"),
  command(:clock, "Run or stop the clock", "p"),
  command(:undo, "Undo", "mod+z"),
  command(:cancel, "Drop a drag", "escape"),
]

var listener = shortcuts.Listener()

pub fn press(event: KeyEvent) {
  deed = @listener.press(event, commands) else return
  match deed {
    :move(x, y) => {
      // A clock that's being wound jumps to its hour, which is the one to aim for.
      clock.halt()
      sight = stage.sight()
      spot = sight.spot_of(play.selected) else point(0.0, 0.0)
      play.nudge(sight.aimed_at(play.selected, spot + point(x, y)))
    }
    :spin(degrees) => play.nudge(play.setting.nudged(spin: degrees))
    :next_shard => play.select((play.selected + 1) % play.game.settings.size)
    :hint => hint.show()
    :clock => hours.toggle_clock()
    :undo => steps.take_back()
    :cancel => play.cancel_move()
  }
}
