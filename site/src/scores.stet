// The stars that the browser remembers. They have a file to themselves, so that the code which
// saves anything else can't reach their slot.
import storage

import ./progress { Progress }
import ./puzzles { Win }

const stars_key = "pink-purple-green.progress"

live progress_slot = storage.slot(stars_key, Progress(), from_text: Progress.from_saved)

pub live results = @progress_slot.value

pub fn record_win(title: Str, win: Win) {
  @progress_slot.change(it => it.record(title, win))
  if @progress_slot.has_failed { save_again() }
}

// Once a slot has failed to save, it stops following other tabs, and `change` won't replace what
// they save. So their stars are merged in here.
pub fn save_again() {
  var merged = copy @results
  if Storage.get(:local, stars_key) is some(text) and Progress.from_saved(text) is some(stored) {
    merged.merge(stored)
  }

  @progress_slot.set(merged)
}

// Stars that didn't fit get another chance whenever the player leaves, or comes back.
task save_on_leaving {
  run while @progress_slot.has_failed

  loop {
    await Window.wait_for(["visibilitychange", "pagehide"])
    save_again()
  }
}
