// The board and the drops in the workshop, which the browser keeps and every tab shares.
import storage

import ./designs { Design }
import ./layouts

live draft_slot = storage.slot("pink-purple-green.draft", "")

pub live design = Design.from_code(@draft_slot.value)
  else Design { board: layouts.pyramid, drops: [] }

// If another tab has saved a draft that this one hasn't seen, that stays, and is shown instead.
pub fn keep(changed: Design) {
  seen = copy @draft_slot.value
  @draft_slot.change(code => if code == seen { code = changed.code() })
}
