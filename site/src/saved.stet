// What the browser remembers.
import storage

import ./designs { Design }
import ./layouts
import ./progress { Progress }
import ./puzzles { Win }

live progress_slot =
  storage.slot("pink-purple-green.progress", Progress(), from_text: Progress.from_saved)

live mute_slot = storage.slot("pink-purple-green.muted", false)
live draft_slot = storage.slot("pink-purple-green.draft", "")

pub live results = @progress_slot.value
pub live is_muted = @mute_slot.value

pub live draft = Design.from_code(@draft_slot.value)
  else Design { board: layouts.pyramid, drops: [] }

pub fn record_win(title: Str, win: Win) { @progress_slot.change(it => it.record(title, win)) }

pub fn toggle_sound() { @mute_slot.set(not @is_muted) }

// If another tab has saved a draft that this one hasn't seen, that stays, and is shown instead.
pub fn keep_draft(design: Design) {
  seen = copy @draft_slot.value
  @draft_slot.change(code => if code == seen { code = design.code() })
}
