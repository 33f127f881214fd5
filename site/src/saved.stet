// What the browser remembers.
import storage

import ./progress { Progress }
import ./puzzles { Stars }

live progress_slot = storage.slot("pink-purple-green.progress", Progress {})
live mute_slot = storage.slot("pink-purple-green.muted", false)

pub live results = @progress_slot.value
pub live is_muted = @mute_slot.value

pub fn record_win(title: Str, stars: Stars) { @progress_slot.change(it => it.record(title, stars)) }

pub fn toggle_sound() { @mute_slot.set(not @is_muted) }
