// The stars that the browser remembers. They have a file to themselves, so that the code which
// saves anything else can't reach them.
//
// Each win is saved twice, and the player has the better of the two.
// - The list has all the results under one key. It's the only copy of the stars that were won
//   before there were receipts, and the only one that such a version reads. Its slot also holds the
//   stars that didn't fit, and puts up the notice that says so.
// - A receipt has one result under a key of its own. A browser has no lock on its storage, so if
//   two tabs save the list at once, only one's stars stay in it. Nothing can replace a receipt.
import storage

import ./progress { Progress }
import ./puzzles { Win }
import ./receipts { receipt_prefix }

const list_key = "pink-purple-green.progress"

live list = storage.slot(list_key, Progress(), from_text: Progress.from_saved)
var receipts = stored_receipts()

// Only these get receipts from this tab. Older results are in every tab's list already, and writing
// a receipt for each would stall the other tabs.
var won_this_visit = Progress()

// Nothing reads this. Making it is what starts the watch for other tabs' receipts.
live _watch = storage.watch(receipt_prefix, on.outside_change: @receipts = stored_receipts())

pub live results = list_with_receipts()

fn list_with_receipts() -> Progress {
  var all = copy @list.value
  all.redeem(@receipts)
  all
}

fn stored_receipts() -> List<Text> {
  Storage.keys(:local).filter(key => key.starts_with(receipt_prefix))
}

pub fn record_win(name: Str, win: Win) {
  @won_this_visit.record(name, win)
  @list.change(it => it.record(name, win))
  finish_saving()
}

// Stars that didn't fit get another chance whenever the player leaves, or comes back.
task save_on_leaving {
  run while @list.has_failed

  loop {
    await Window.wait_for(["visibilitychange", "pagehide"])
    finish_saving()
  }
}

// Every save ends here, with whatever this tab has that storage may still lack.
fn finish_saving() {
  if @list.has_failed { @list.set(results_with_stored_list()) }
  leave_receipts()
}

// Once a slot has failed to save, it stops following other tabs, and `change` won't replace what
// they save. So it takes `set` to recover, with their stars merged in here.
fn results_with_stored_list() -> Progress {
  var merged = copy @results
  if Storage.get(:local, list_key) is some(text) and Progress.from_saved(text) is some(stored) {
    merged.merge(stored)
  }

  merged
}

// One that doesn't fit is tried again at the next save. Meanwhile, the list has its stars.
fn leave_receipts() {
  // This removes nothing, and touches nothing else.
  claim before Storage.set(_, key, text) { key.starts_with(receipt_prefix) and text is not none }

  for key in @won_this_visit.receipts() { _ = Storage.set(:local, key, "1") }
  @receipts = stored_receipts()
}
