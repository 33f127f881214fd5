// Plays tones. It's a port so that tests can hear them, and needn't start a real browser.
import browser

// A tone glides from its first pitch to its last, in hertz, while it dies away.
pub data Tone { first_pitch: F64, last_pitch: F64, seconds: F64, delay: F64 = 0.0 }

pub port Speaker {
  play(tone: Tone)
}

// A browser allows sound only after a click or a key press, so this is made for the first tone.
var audio: AudioContext? = none

pub data WebAudio {}

pub WebAudio is Speaker {
  fn play(self, tone: Tone) {
    if speaker.audio is none and window.supports("AudioContext") { speaker.audio = AudioContext() }
    if speaker.audio is some(context) { schedule(context, tone) }
  }
}

fn schedule(context: AudioContext, tone: Tone) {
  starts = context.current_time + tone.delay
  ends = starts + tone.seconds
  wave = OscillatorNode(context)
  wave.frequency.set_value_at_time(tone.first_pitch, starts)
  wave.frequency.exponential_ramp_to_value_at_time(tone.last_pitch, ends)
  volume = GainNode(context, gain: 0.0)
  volume.gain.set_value_at_time(0.0, starts)
  volume.gain.linear_ramp_to_value_at_time(0.08, starts + 0.005)
  volume.gain.exponential_ramp_to_value_at_time(0.001, ends)
  wave.connect(volume)
  volume.connect(context.destination)
  wave.start(starts)
  wave.stop(ends)
}
