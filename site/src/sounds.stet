// The game's sounds, which are all made from short tones.
import browser

import ./flight { Leg }
import ./puzzles { Stars }
import ./saved

// A pentatonic scale, in hertz, so that any notes sound well together. It falls as drops get
// larger.
const notes = [
  1318.5, 1174.7, 1046.5, 880.0, 784.0, 659.3, 587.3, 523.3, 440.0, 392.0, 329.6, 293.7,
]

const fanfare = [523.3, 659.3, 784.0, 1046.5]

// A browser allows sound only after a click or a key press, so this is made for the first note.
var audio: AudioContext? = none

// A piece plinks on a peg, and plops into a cup.
pub fn play_impact(leg: Leg) {
  pitch = notes[leg.units - 1]
  match leg.stop {
    :peg(_) => play_tone(pitch, pitch, 0.25)
    :cup(_) => play_tone(pitch * 0.4, pitch * 1.1, 0.14)
  }
}

pub fn play_win(stars: Stars) {
  for beat, pitch in fanfare[..stars + 1] {
    play_tone(pitch, pitch, 0.7, delay: 0.2 + 0.13 * F64(beat))
  }
}

fn play_tone(first_pitch: F64, last_pitch: F64, seconds: F64, delay: F64 = 0.0) {
  if saved.is_muted { return }
  if @audio is none and window.supports("AudioContext") { @audio = AudioContext() }
  context = @audio else return
  starts = context.current_time + delay
  tone = OscillatorNode(context)
  tone.frequency.set_value_at_time(first_pitch, starts)
  tone.frequency.exponential_ramp_to_value_at_time(last_pitch, starts + seconds)
  volume = GainNode(context, gain: 0.0)
  volume.gain.set_value_at_time(0.0, starts)
  volume.gain.linear_ramp_to_value_at_time(0.08, starts + 0.005)
  volume.gain.exponential_ramp_to_value_at_time(0.001, starts + seconds)
  tone.connect(volume)
  volume.connect(context.destination)
  tone.start(starts)
  tone.stop(starts + seconds)
}
