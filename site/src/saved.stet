// What the browser remembers.
import storage

import ./designs { Design }
import ./layouts
import ./progress { Progress }
import ./puzzles { Win }

const stars_key = "pink-purple-green.progress"

live progress_slot = storage.slot(stars_key, Progress(), from_text: Progress.from_saved)
live mute_slot = storage.slot("pink-purple-green.muted", false)
live draft_slot = storage.slot("pink-purple-green.draft", "")

pub live results = @progress_slot.value
pub live is_muted = @mute_slot.value

pub live draft = Design.from_code(@draft_slot.value)
  else Design { board: layouts.pyramid, drops: [] }

pub fn record_win(title: Str, win: Win) {
  @progress_slot.change(it => it.record(title, win))
  if @progress_slot.has_failed { save_again() }
}

// Once a slot has failed to save, it stops following other tabs, and `change` won't replace what
// they save. So their stars are merged in here.
pub fn save_again() {
  var merged = copy @results
  if Storage.get(:local, stars_key) is some(text) and Progress.from_saved(text) is some(stored) {
    merged.merge(stored)
  }

  @progress_slot.set(merged)
}

// Stars that didn't fit get another chance whenever the player leaves, or comes back.
task save_on_leaving {
  run while @progress_slot.has_failed

  loop {
    await Window.wait_for(["visibilitychange", "pagehide"])
    save_again()
  }
}

pub fn toggle_sound() { @mute_slot.set(not @is_muted) }

// If another tab has saved a draft that this one hasn't seen, that stays, and is shown instead.
pub fn keep_draft(design: Design) {
  seen = copy @draft_slot.value
  @draft_slot.change(code => if code == seen { code = design.code() })
}
