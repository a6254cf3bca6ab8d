// A step is a finished change to the mirrors, or to the hour of the studio's picture. Each one is
// saved, Undo takes it back, and other tabs follow it.
import extra/undo
import ./clock
import ./hours
import ./play
import ./rules/mirror { Setting }
import ./rules/sun { Time }
import ./saves

// What Undo goes back to.
data Version { settings: List<Setting>, studio_hour: Time? }

live current = Version { settings: play.game.settings, studio_hour: hours.in_studio }

live saved = Version {
  settings: saves.settings_of(play.source.key()),
  studio_hour: hours.in_studio,
}

var history = undo.History<Version>.new()

// What this tab last loaded or saved. Anything else that's saved is the work of another tab.
var known: Version? = none

pub live can_undo = @history.can_undo() or play.is_in_move

// Saves the mirrors and the clock as they are now. It's one step for Undo, unless the mirrors are
// still set as `before` and the studio's hour hasn't changed.
pub fn commit(before: [Setting]) {
  // Saving replaces the studio's hour, so the earlier one is read first.
  earlier = Version { settings: before, studio_hour: hours.in_studio }
  save()
  if @known != earlier { @history.record(earlier) }
}

fn save() {
  saves.keep(play.source.key(), play.game.settings, clock.time, play.is_won)
  @known = @current
}

pub fn take_back() {
  was_in_move = play.is_in_move
  play.cancel_move()
  var earlier = copy @current
  if was_in_move or not @history.undo(edit earlier) { return }
  play.restore(earlier.settings)
  if earlier.studio_hour is some(hour) { clock.set(hour) }
  save()
}

// Undo doesn't reach back past mirrors that have just been loaded.
pub fn forget() {
  @known = @current
  @history.clear()
}

// The first puzzle is loaded as the page starts. This has to come before the task below.
task note_first_load { forget() }

// Another tab may have the same puzzle open. Its steps are taken up here, or the next move or Undo
// in this tab would save the older picture over them.
task follow_other_tabs {
  restart on @saved

  if @saved.settings.size != play.game.settings.size or @saved == @known { return }
  play.load()
  if hours.in_studio is some(hour) { clock.set(hour) }
}
