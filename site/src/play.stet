// The game that's on the sill, and the move that's being made in it.
import ./clock
import ./grip { Grip }
import ./rules/cutting
import ./rules/game { Game }
import ./rules/levels
import ./rules/mirror { Setting }
import ./rules/sun { Time }
import ./saves

pub var level_number = last_played()
pub var game = resume(last_played())
pub var selected = 0

// What the pointer is holding, which is always the selected shard.
pub var held: Grip? = none

// A move is one drag. While it's under way, this has the selected shard's setting from before it.
var move_start: Setting? = none

pub live level = levels.all[@level_number]
pub live matches = @game.matches()
pub live is_won = @move_start is none and game.is_won(@matches)
pub live patches = @game.patches(clock.time)

// The number of the picture whose hour the clock is nearest to.
pub live nearest = @game.puzzle.picture_near(clock.time)

fn last_played() -> Int {
  levels.all.find_where(it => it.title == saves.last_played) else 0
}

fn resume(number: Int) -> Game {
  var resumed = Game(cutting.puzzle_of(levels.all[number].drawings))
  resumed.restore(saves.settings_of(levels.all[number].title))
  resumed
}

task set_the_clock { clock.set(game.opening_time(@game.puzzle)) }

pub fn open(number: Int) {
  finish_move()
  @level_number = number
  @game = resume(number)
  @selected = 0
  clock.set(game.opening_time(@game.puzzle))
  saves.note_visit(@level.title)
}

pub fn grab(grip: Grip) {
  clock.halt()
  finish_move()
  @selected = grip.shard
  @held = grip
}

pub fn adjust(setting: Setting) {
  if @move_start is none { @move_start = @game.settings[@selected] }
  @game.set(@selected, setting)
}

pub fn finish_move() {
  @held = none
  if @move_start.take() is none { return }
  _ = @game.settle(@selected)
  saves.keep(@level.title, @game.settings, @is_won)
}

pub fn cancel_move() {
  @held = none
  if @move_start.take() is some(start) { @game.set(@selected, start) }
}

pub fn set_clock(time: Time) {
  finish_move()
  clock.set(time)
}

pub fn wind_clock(time: Time) {
  finish_move()
  clock.wind_to(time)
}

pub fn toggle_clock() {
  finish_move()
  if clock.run.running { return clock.halt() }
  clock.run(@game.puzzle.pictures.map(picture => picture.time))
}
