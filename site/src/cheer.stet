// The small rewards: a glint and a chime when a shard settles, and a shower of dust for a win.
import browser
import ./motion
import ./saves

// How far each effect has got, from 0 to 1. Nothing shows at 1.
pub var glint = 1.0
pub var shower = 1.0

// A browser allows sound only after a click or a key press, so this is made for the first note.
var audio: AudioContext? = none

// A pentatonic scale, in which any notes sound well together.
const scale = [523.25, 587.33, 659.26, 783.99, 880.0, 1046.5, 1174.66, 1318.51]

// Each shard that's placed rings a note higher.
pub action settled(placed_count: Int) {
  restart if running

  chime(scale[(placed_count - 1).floor_mod(scale.size)], 0.0)
  await motion.animate(600.0, share => @glint = share)
}

pub action won() {
  restart if running

  for i, note in [0, 2, 3, 5, 7] { chime(scale[note], 0.25 + F64(i) * 0.11) }
  await motion.animate(2600.0, share => @shower = share)
}

pub fn end_glint() {
  settled.stop()
  @glint = 1.0
}

pub fn stop() {
  end_glint()
  won.stop()
  @shower = 1.0
}

fn chime(frequency: F64, delay: F64) {
  if saves.is_muted { return }
  if @audio is none and window.supports("AudioContext") { @audio = AudioContext() }
  context = @audio else return
  start = context.current_time + delay

  // Glass has a faint overtone that isn't a harmonic.
  for (ratio, loudness) in [(1.0, 0.1), (2.76, 0.02)] {
    tone = OscillatorNode(context, frequency: frequency * ratio)
    volume = GainNode(context, gain: 0.0)
    volume.gain.set_value_at_time(loudness, start)
    volume.gain.exponential_ramp_to_value_at_time(0.0001, start + 1.4)
    tone.connect(volume)
    volume.connect(context.destination)
    tone.start(start)
    tone.stop(start + 1.4)
  }
}
