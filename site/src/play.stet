// The game that's on the sill, and the move that's being made in it.
import ./clock
import ./grip { Grip }
import ./rules/cutting
import ./rules/game { Game }
import ./rules/levels
import ./rules/mirror { Setting }
import ./rules/sun { Time }

pub var game = Game(cutting.puzzle_of(levels.all[0].drawings))
pub var selected = 0

// What the pointer is holding, which is always the selected shard.
pub var held: Grip? = none

// A move is one drag. While it's under way, this has the selected shard's setting from before it.
var move_start: Setting? = none

pub live matches = @game.matches()
pub live patches = @game.patches(clock.time)

// The number of the picture whose hour the clock is nearest to.
pub live nearest = @game.puzzle.picture_near(clock.time)

pub fn grab(grip: Grip) {
  clock.halt()
  finish_move()
  @selected = grip.shard
  @held = grip
}

pub fn adjust(setting: Setting) {
  if @move_start is none { @move_start = @game.settings[@selected] }
  @game.set(@selected, setting)
}

pub fn finish_move() {
  @held = none
  if @move_start.take() is none { return }
  _ = @game.settle(@selected)
}

pub fn cancel_move() {
  @held = none
  if @move_start.take() is some(start) { @game.set(@selected, start) }
}

pub fn set_clock(time: Time) {
  finish_move()
  clock.set(time)
}

pub fn wind_clock(time: Time) {
  finish_move()
  clock.wind_to(time)
}

pub fn toggle_clock() {
  finish_move()
  if clock.run.running { return clock.halt() }
  clock.run(@game.puzzle.pictures.map(picture => picture.time))
}
