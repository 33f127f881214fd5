// What the browser remembers besides the stars: whether the sound is on, and the workshop's draft.
import storage

import ./designs { Design }
import ./layouts

live mute_slot = storage.slot("pink-purple-green.muted", false)
live draft_slot = storage.slot("pink-purple-green.draft", "")

pub live is_muted = @mute_slot.value

pub live draft = Design.from_code(@draft_slot.value)
  else Design { board: layouts.pyramid, drops: [] }

pub fn toggle_sound() { @mute_slot.set(not @is_muted) }

// If another tab has saved a draft that this one hasn't seen, that stays, and is shown instead.
pub fn keep_draft(design: Design) {
  seen = copy @draft_slot.value
  @draft_slot.change(code => if code == seen { code = design.code() })
}
