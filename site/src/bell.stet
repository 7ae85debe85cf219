// The lunch bell, which is the page's only sound.
import browser

// A browser allows sound only after a click or a key press, so this is made for the first ring.
var audio: AudioContext? = none

pub fn ring() {
  if @audio is none and window.supports("AudioContext") { @audio = AudioContext() }
  context = @audio else return
  for delay in [0.0, 0.16] {
    for (frequency, loudness) in [(1320.0, 0.1), (2690.0, 0.04), (3610.0, 0.02)] {
      sound(context, frequency, loudness, context.current_time + delay)
    }
  }
}

fn sound(context: AudioContext, frequency: F64, loudness: F64, start: F64) {
  tone = OscillatorNode(context, frequency: frequency)
  volume = GainNode(context)
  volume.gain.set_value_at_time(loudness, start)
  volume.gain.exponential_ramp_to_value_at_time(0.0005, start + 1.2)
  tone.connect(volume)
  volume.connect(context.destination)
  tone.start(start)
  tone.stop(start + 1.2)
}
