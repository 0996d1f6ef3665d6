// A knock when a piece is put somewhere, and a chime when a wall is done.
import browser
import storage

live preference = storage.slot("sound", true)
pub live is_on = @preference.value

// A browser allows sound only after a click or a key press, so this is made for the first note.
var audio: AudioContext? = none

pub fn toggle() { @preference.set(not @is_on) }

pub fn retry_saving() {
  if @preference.has_failed { @preference.set(@is_on) }
}

pub fn knock() { play(196.0, length: 0.11) }

pub fn chime() {
  for index, pitch in [392.0, 493.88, 587.33, 783.99] {
    play(pitch, delay: 0.3 + 0.11 * F64(index), length: 1.3)
  }
}

// The pitch is in hertz, and the times are in seconds.
fn play(pitch: F64, delay: F64 = 0.0, length: F64 = 1.0) {
  if not @is_on { return }
  if @audio is none and window.supports("AudioContext") { @audio = AudioContext() }
  context = @audio else return
  start = context.current_time + delay
  tone = OscillatorNode(context, frequency: pitch, type: :triangle)
  volume = GainNode(context, gain: 0.0)
  volume.gain.set_value_at_time(0.12, start)
  volume.gain.exponential_ramp_to_value_at_time(0.001, start + length)
  tone.connect(volume)
  volume.connect(context.destination)
  tone.start(start)
  tone.stop(start + length)
}
