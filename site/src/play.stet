// The game that's on the sill, and the move that's being made in it.
import extra/undo
import widgets/dialog
import ./address
import ./cheer
import ./clock
import ./grip { Grip }
import ./hint
import ./hours
import ./rules/game { Game }
import ./rules/gift { Gift, Reply }
import ./rules/mirror { Setting }
import ./rules/source { Source }
import ./rules/sun { Time }
import ./saves

pub var source = last_played()
pub var game = resume(last_played())
pub var selected = 0

// What the pointer is holding, which is always the selected shard.
pub var held: Grip? = none

// A move is one drag, or one burst of nudges. It keeps the settings from before it, and how far the
// selected shard then was from its place.
data Move { before: List<Setting>, gap: F64 }

// What Undo goes back to. In the studio a step changes the picture's hour too.
data Version { settings: List<Setting>, studio_hour: Time? }

var move: Move? = none
var history = undo.History<Version>.new()

pub live puzzle = @game.puzzle
pub live are_home = List.filled_by(@game.settings.size, shard => @game.is_home(shard))
pub live matches = @game.matches()
pub live is_won = @move is none and game.is_won(@matches)
pub live setting = @game.settings[@selected]
pub live can_undo = @history.can_undo() or @move is not none

// A shard that's in place has no ring, which would only clutter the picture.
pub live has_ring = not @game.is_home(@selected)
pub live patches = @game.patches(clock.time)

// The number of the picture whose hour the clock is nearest to.
pub live nearest = @game.puzzle.picture_near(clock.time)

pub fn last_played() -> Source { Source.of_key(saves.last_played) else :level(0) }

fn resume(chosen: Source) -> Game {
  var resumed = chosen.game() catch _ { panic("a gift is checked before it's opened") }
  resumed.restore(saves.settings_of(chosen.key()))
  resumed
}

// Every change to the game is made here, so that none can miss the end of a hint. A task would look
// too late, since one press can settle a shard and then scatter it.
fn change_game(change: fn(edit Game)) {
  change(edit @game)
  hint.end_if_needless()
}

fn restore(settings: [Setting]) { change_game(it => it.restore(settings)) }

live saved = version(saves.settings_of(@source.key()))

// What this tab last loaded or saved. Anything else that's saved is the work of another tab.
var known = version(@game.settings)

// Another tab may have the same puzzle open. Its steps are taken up here, or the next move or Undo
// in this tab would save the older picture over them.
task follow_other_tabs {
  restart on @saved

  if @saved.settings.size != @game.settings.size or @saved == @known { return }
  cancel_move()
  change_game(it => it = resume(@source))
  @known = @saved
  @history.clear()
  if @saved.studio_hour is some(hour) { clock.set(hour) }
}

// This leaves the address alone, so a choice that's made in the page goes by `address.go_to`.
pub fn open(chosen: Source) {
  finish_move()
  hint.end()
  @source = chosen
  @selected = 0
  change_game(it => it = resume(chosen))
  @known = version(@game.settings)
  @history.clear()
  cheer.stop()
  clock.set(hours.opening)
  if chosen is :level(_) | :studio { saves.note_visit(chosen.key()) }
}

pub fn select(shard: Int) {
  finish_move()
  if shard == @selected or not (0 <= shard < @game.settings.size) { return }
  @selected = shard
  cheer.end_glint()
  hint.end()
}

pub fn grab(grip: Grip) {
  select(grip.shard)
  @held = grip
}

pub fn adjust(to: Setting) {
  if @move is none {
    @move = Move { before: @game.settings, gap: @game.gap_of(@selected, clock.time) }
  }

  change_game(it => it.set(@selected, to))
}

// Keys, sliders and the wheel have no letting go, so their move ends when they pause.
pub action nudge(to: Setting) {
  restart if running

  clock.halt()
  adjust(to)
  await sleep(400ms)
  if @held is none { finish_move() }
}

// A move is saved as it ends, so one that's under way ends before the page goes.
task finish_on_leaving {
  loop {
    await Window.wait_for(["pagehide"])
    finish_move()
  }
}

pub fn finish_move() {
  was_dragged = @held.take() is not none
  made = @move.take() else return

  // A nudge away from a shard's place mustn't be pulled back, or the keys could never free it.
  may_settle = was_dragged or @game.gap_of(@selected, clock.time) < made.gap

  // The end of a move can win the puzzle, even if the shard doesn't settle.
  change_game(it => if may_settle { _ = it.settle(@selected, clock.time) })
  if @game.settings == made.before { return }
  if @game.is_home(@selected) { cheer.settled(@are_home.count(it => it)) }
  if @is_won and not game.is_won(@puzzle.matches(made.before)) { cheer.won() }
  @history.record(version(made.before))
  save()
}

pub fn cancel_move() {
  @held = none
  if @move.take() is some(made) { restore(made.before) }
}

// This has the hour that was last saved, so it's to be called before a step is.
fn version(settings: [Setting]) -> Version { Version { settings, studio_hour: hours.in_studio } }

fn save() {
  saves.keep(@source.key(), @game.settings, clock.time, @is_won)
  @known = version(@game.settings)
}

// Stops the clock, and makes what it says the hour of the studio's picture. If that's a change,
// it's one step, which Undo takes back.
pub fn keep_hour() {
  finish_move()
  clock.halt()
  if hours.in_studio != clock.time { @history.record(version(@game.settings)) }
  save()
}

pub fn take_back() {
  if @move is not none { return cancel_move() }
  @held = none
  var earlier = version(@game.settings)
  if not @history.undo(edit earlier) { return }
  restore(earlier.settings)
  if earlier.studio_hour is some(hour) { clock.set(hour) }
  save()
}

pub action start_over() {
  skip if running

  finish_move()
  if has_own_picture() {
    agrees = await dialog.confirm(
      "Scatter your picture?",
      accept: "Scatter it",
      decline: "Keep it",
      is_destructive: true,
    )

    if not agrees { return }
  }

  scatter()
}

pub fn has_own_picture() -> Bool { @source == :studio and not @game.is_at_start() }

// This is one step, which Undo takes back.
pub fn scatter() {
  before = version(@game.settings)
  restore(copy @game.start)
  clock.set(game.opening_time(@game.puzzle))
  save()
  if version(@game.settings) != before { @history.record(before) }
}

// Starts the studio over from a picture that was sent.
pub action change_picture(present: Gift) {
  skip if running

  reply = present.reply()
  if would_lose_picture(reply) {
    agrees = await dialog.confirm(
      "Replace your Studio picture?",
      accept: "Replace it",
      decline: "Keep it",
      is_destructive: true,
    )

    if not agrees { return }
  }

  start_from(reply)
}

pub fn would_lose_picture(reply: Reply) -> Bool {
  studio = resume(:studio)
  is_same = studio.settings == reply.settings and saves.time_of(Source.studio.key()) == reply.time
  not studio.is_at_start() and not is_same
}

// This is one step, which Undo takes back.
pub fn start_from(reply: Reply) {
  address.go_to(:studio)
  before = version(@game.settings)
  restore(reply.settings)
  @selected = reply.selected
  clock.set(reply.time)
  save()
  if version(@game.settings) != before { @history.record(before) }
}
