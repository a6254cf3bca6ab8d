// The two buttons that replace all of the mirrors: "Start over" and "Change this picture". Each
// asks first if the studio has a picture to lose, as app.stet claims.
import widgets/dialog
import ./address
import ./clock
import ./play
import ./rules/game { opening_time }
import ./rules/gift { Gift, Reply }
import ./rules/mirror { Setting }
import ./rules/source { Source }
import ./rules/sun { Time }
import ./saves
import ./steps

pub action start_over() {
  skip if running

  play.finish_move()
  if not has_own_picture() or await agrees("Scatter your picture?", "Scatter it") { scatter() }
}

pub fn has_own_picture() -> Bool { play.source == :studio and not play.game.is_at_start() }

pub fn scatter() {
  start_again(play.game.starting_settings(), opening_time(play.puzzle))
}

// Starts the studio over from a picture that was sent.
pub action change_picture(present: Gift) {
  skip if running

  reply = present.reply()
  if not would_lose_picture(reply) or await agrees("Replace your Studio picture?", "Replace it") {
    start_from(reply)
  }
}

pub fn would_lose_picture(reply: Reply) -> Bool {
  studio = play.resume(:studio)
  is_same = studio.settings == reply.settings and saves.time_of(Source.studio.key()) == reply.time
  not studio.is_at_start() and not is_same
}

pub fn start_from(reply: Reply) {
  address.go_to(:studio)
  play.select(reply.selected)
  start_again(reply.settings, reply.time)
}

fn agrees(question: Str, accept: Str) -> Bool {
  await dialog.confirm(question, accept: accept, decline: "Keep it", is_destructive: true)
}

// This is one step, which Undo takes back.
fn start_again(settings: [Setting], time: Time) {
  before = play.game.settings
  play.restore(settings)
  clock.set(time)
  steps.commit(before)
}
