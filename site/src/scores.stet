// The stars that the browser remembers. They have a file to themselves, so that the code which
// saves anything else can't reach their slot.
import storage

import ./progress { Progress }
import ./puzzles { Win }
import ./receipts { receipt_prefix }

const stars_key = "pink-purple-green.progress"

live progress_slot = storage.slot(stars_key, Progress(), from_text: Progress.from_saved)

// A browser has no lock on its storage, so if two tabs save the slot at once, only one's stars stay
// in it. Each win therefore leaves a receipt too, which no other can replace.
var won_this_visit = Progress()
var receipts = stored_receipts()
live other_tabs = storage.watch(receipt_prefix, on.outside_change: @receipts = stored_receipts())

pub live results = all_results()

pub fn all_results() -> Progress {
  var all = copy @progress_slot.value
  all.redeem(@receipts)
  all
}

fn stored_receipts() -> List<Text> {
  Storage.keys(:local).filter(key => key.starts_with(receipt_prefix))
}

pub fn record_win(name: Str, win: Win) {
  @won_this_visit.record(name, win)
  @progress_slot.change(it => it.record(name, win))
  if @progress_slot.has_failed { save_again() } else { leave_receipts() }
}

// Once a slot has failed to save, it stops following other tabs, and `change` won't replace what
// they save. So their stars are merged in here.
pub fn save_again() {
  var merged = copy @results
  if Storage.get(:local, stars_key) is some(text) and Progress.from_saved(text) is some(stored) {
    merged.merge(stored)
  }

  @progress_slot.set(merged)
  leave_receipts()
}

// One that doesn't fit is tried again at the next save. Meanwhile, the slot has its stars.
fn leave_receipts() {
  // This removes nothing, and touches nothing else.
  claim before Storage.set(_, key, text) { key.starts_with(receipt_prefix) and text is not none }

  for key in @won_this_visit.receipts() { _ = Storage.set(:local, key, "1") }
  @receipts = stored_receipts()
}

// Stars that didn't fit get another chance whenever the player leaves, or comes back.
task save_on_leaving {
  run while @progress_slot.has_failed

  loop {
    await Window.wait_for(["visibilitychange", "pagehide"])
    save_again()
  }
}
