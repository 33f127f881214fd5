// The game's sounds, which are all made from short tones, and the switch that turns them off.
import storage

import ./flight { Leg }
import ./puzzles { Stars }
import ./speaker { Speaker, Tone }
import ./splitting { Units }

// A pentatonic scale, in hertz, so that any notes sound well together. It falls as drops get
// larger.
const notes = [
  1318.5, 1174.7, 1046.5, 880.0, 784.0, 659.3, 587.3, 523.3, 440.0, 392.0, 329.6, 293.7,
]

const fanfare = [523.3, 659.3, 784.0, 1046.5]

live mute_slot = storage.slot("pink-purple-green.muted", false)

pub live is_muted = @mute_slot.value

pub fn toggle_mute() { @mute_slot.set(not @is_muted) }

// A piece plinks on a peg, and plops into a cup.
pub fn play_impact(leg: Leg) {
  match leg.stop {
    :peg(_) => play_plink(leg.units)
    :cup(_) => play_plop(leg.units)
  }
}

fn play_plink(units: Units) {
  pitch = notes[units - 1]
  play(Tone { first_pitch: pitch, last_pitch: pitch, seconds: 0.25 })
}

pub fn play_plop(units: Units) {
  pitch = notes[units - 1]
  play(Tone { first_pitch: pitch * 0.4, last_pitch: pitch * 1.1, seconds: 0.14 })
}

pub fn play_win(stars: Stars) {
  for beat, pitch in fanfare[..stars + 1] {
    delay = 0.2 + 0.13 * F64(beat)
    play(Tone { first_pitch: pitch, last_pitch: pitch, seconds: 0.7, delay })
  }
}

fn play(tone: Tone) {
  if not @is_muted { Speaker.play(tone) }
}
