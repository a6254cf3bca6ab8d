// The time of day in the room. It moves the sun, and never a mirror, as app.stet claims.
import ./motion
import ./rules/sun { Time }

pub var time: Time = sun.noon

// Where the clock is being wound to, if it is.
var destination: Time? = none

// The hours at which the latest run was to stop.
var run_stops: List<Time> = []

pub live is_moving = run.running or wind_to.running

// Runs on until it comes round to one of `stops`.
pub action run(stops: List<Time>) {
  restart if running

  finish_winding()
  @run_stops = stops
  var last_frame = await Window.next_frame()
  loop {
    now = await Window.next_frame()

    // A hidden tab gets no frames, so a long gap counts as a short one.
    @time = sun.advance(@time, min(now - last_frame, 100.0) / 1000.0, stops)
    last_frame = now
    if stops.has(@time) { return }
  }
}

// Goes quickly to another time, so that the eye can follow the patches there.
pub action wind_to(goal: Time) {
  restart if running

  run.stop()
  @destination = goal
  from = @time
  await motion.animate(700.0, share => {
    @time = (F64(from) + F64(goal - from) * share).to_int_clamped(sun.morning, sun.evening)
  })

  @destination = none
}

fn finish_winding() {
  wind_to.stop()
  if @destination.take() is some(goal) { @time = goal }
}

pub fn halt() {
  if run.running { @time = sun.as_read(@time, @run_stops) }
  run.stop()
  finish_winding()
}

pub fn set(to: Time) {
  halt()
  @time = to
}
