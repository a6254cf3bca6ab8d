// The game that's on the sill, and the move that's being made in it.
import ./cheer
import ./clock
import ./grip { Grip }
import ./hint
import ./hours
import ./rules/game { Game }
import ./rules/mirror { Setting }
import ./rules/source { Source }
import ./saves
import ./steps

pub var source = last_played()
pub var game = resume(last_played())
pub var selected = 0

// What the pointer is holding, which is always the selected shard.
pub var held: Grip? = none

// A move is one drag, or one burst of nudges. It keeps the settings from before it, and how far the
// selected shard then was from its place.
data Move { before: List<Setting>, gap: F64 }

var move: Move? = none

pub live puzzle = @game.puzzle
pub live are_home = List.filled_by(@game.settings.size, shard => @game.is_home(shard))
pub live matches = @game.matches()
pub live is_in_move = @move is not none
pub live is_won = not @is_in_move and game.is_won(@matches)
pub live setting = @game.settings[@selected]
pub live patches = @game.patches(clock.time)

// The number of the picture whose hour the clock is nearest to.
pub live nearest = @game.puzzle.picture_near(clock.time)

pub fn last_played() -> Source { Source.of_key(saves.last_played) else :level(0) }

// A puzzle with its mirrors as they were last saved.
pub fn resume(chosen: Source) -> Game {
  var resumed = chosen.game() catch _ { panic("a gift is checked before it's opened") }
  resumed.restore(saves.settings_of(chosen.key()))
  resumed
}

// Every change to the game is made here, so that none can miss the end of a hint. A task would look
// too late, since one press can settle a shard and then scatter it.
fn change_game(change: fn(edit Game)) {
  change(edit @game)
  hint.end_if_needless()
}

pub fn restore(settings: [Setting]) { change_game(it => it.restore(settings)) }

// This leaves the address alone, so a choice that's made in the page goes by `address.go_to`.
pub fn open(chosen: Source) {
  finish_move()
  hint.end()
  @source = chosen
  @selected = 0
  load()
  cheer.stop()
  clock.set(hours.opening)
  if chosen is :level(_) | :studio { saves.note_visit(chosen.key()) }
}

// Drops any move, and takes up what's saved of the open puzzle.
pub fn load() {
  cancel_move()
  change_game(it => it = resume(@source))
  steps.forget()
}

pub fn select(shard: Int) {
  finish_move()
  if shard == @selected or not (0 <= shard < @game.settings.size) { return }
  @selected = shard
  cheer.end_glint()
  hint.end()
}

pub fn grab(grip: Grip) {
  select(grip.shard)
  @held = grip
}

pub fn adjust(to: Setting) {
  if @move is none {
    @move = Move { before: @game.settings, gap: @game.gap_of(@selected, clock.time) }
  }

  change_game(it => it.set(@selected, to))
}

// Keys, sliders and the wheel have no letting go, so their move ends when they pause.
pub action nudge(to: Setting) {
  restart if running

  clock.halt()
  adjust(to)
  await sleep(400ms)
  if @held is none { finish_move() }
}

// A move is saved as it ends, so one that's under way ends before the page goes.
task finish_on_leaving {
  loop {
    await Window.wait_for(["pagehide"])
    finish_move()
  }
}

pub fn finish_move() {
  was_dragged = @held.take() is not none
  made = @move.take() else return

  // A nudge away from a shard's place mustn't be pulled back, or the keys could never free it.
  may_settle = was_dragged or @game.gap_of(@selected, clock.time) < made.gap

  // The end of a move can win the puzzle, even if the shard doesn't settle.
  change_game(it => if may_settle { _ = it.settle(@selected, clock.time) })
  if @game.settings == made.before { return }
  if @game.is_home(@selected) { cheer.settled(@are_home.count(it => it)) }
  if @is_won and not game.is_won(@puzzle.matches(made.before)) { cheer.won() }
  steps.commit(made.before)
}

pub fn cancel_move() {
  @held = none
  if @move.take() is some(made) { restore(made.before) }
}
