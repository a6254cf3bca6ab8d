// The game that's on the sill, and the move that's being made in it.
import ./grip { Grip }
import ./rules/cutting
import ./rules/game { Game }
import ./rules/levels
import ./rules/mirror { Setting }

pub var game = Game(cutting.puzzle_of(levels.all[0].drawings))
pub var selected = 0

// What the pointer is holding, which is always the selected shard.
pub var held: Grip? = none

// A move is one drag. While it's under way, this has the selected shard's setting from before it.
var move_start: Setting? = none

pub live matches = @game.matches()

pub fn grab(grip: Grip) {
  finish_move()
  @selected = grip.shard
  @held = grip
}

pub fn adjust(setting: Setting) {
  if @move_start is none { @move_start = @game.settings[@selected] }
  @game.set(@selected, setting)
}

pub fn finish_move() {
  @held = none
  if @move_start.take() is none { return }
  _ = @game.settle(@selected)
}

pub fn cancel_move() {
  @held = none
  if @move_start.take() is some(start) { @game.set(@selected, start) }
}
