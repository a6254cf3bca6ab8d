// The hours at which there's a picture to see, and the clock's controls, which go by them. Touching
// a control ends any move that's under way.
import ./clock
import ./play
import ./rules/game { opening_time }
import ./rules/source { Source }
import ./rules/sun { Time, clock_text }
import ./saves
import ./steps

// The studio's picture has the hour that was last saved. This is none while anything else is open.
pub live in_studio: Time? = if play.source == :studio {
  saves.time_of(Source.studio.key()) else sun.noon
} else {
  none
}

// What the clock is set to when a puzzle is opened.
pub live opening = @in_studio else opening_time(play.puzzle)

live stops: List<Time> = match @in_studio {
  some(hour) => [hour]
  none => play.puzzle.pictures.map(picture => picture.time)
}

// The clock shows no seconds, so once it has stopped, reading as an hour has to mean being at it.
tested claim clock.is_moving or every hour in @stops {
  clock.time == hour or clock_text(clock.time) != clock_text(hour)
}

task set_the_clock { clock.set(@opening) }

// Stops the clock, and makes what it says the hour of the studio's picture. If that's a change,
// it's one step, which Undo takes back.
pub fn keep_hour() {
  play.finish_move()
  clock.halt()
  steps.commit(play.game.settings)
}

pub fn set_clock(time: Time) {
  play.finish_move()
  clock.set(sun.as_read(time, @stops))
}

pub fn wind_clock(time: Time) {
  play.finish_move()
  clock.wind_to(time)
}

pub fn toggle_clock() {
  play.finish_move()
  if clock.run.running { return clock.halt() }
  clock.run(@stops)
}
