// What the browser remembers.
import storage

import ./progress { Progress }
import ./puzzles { Stars }

live progress_slot = storage.slot("pink-purple-green.progress", Progress {})

pub live results = @progress_slot.value

pub fn record_win(title: Str, stars: Stars) { @progress_slot.change(it => it.record(title, stars)) }
