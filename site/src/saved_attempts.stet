// The unfinished attempts that the browser keeps. They're read only as a puzzle opens, so each tab
// goes on with its own drops.
import json { Json }
import storage
import time { Date }

import ./attempts { Attempt, key_for }
import ./puzzles { Puzzle }
import ./special

// The new text for a puzzle's attempt, and the text that was saved when the change was made.
data Change { name: Text, text: Text?, replaces: Text? }

Change is Json

// The changes that didn't fit. They don't fit here either, so this slot holds them for the visit
// and puts up the same notice as the stars' does. A slot for each puzzle wouldn't do, since one
// that goes with its screen leaves its notice up for good.
live waiting_slot = storage.slot("pink-purple-green.waiting", List<Change>())

fn saved_text(name: Str) -> Text? { Storage.get(:local, key_for(name)) }

// A change gives way to whatever another tab has saved for that puzzle since.
fn Change.is_latest(self) -> Bool { saved_text(@name) == @replaces }

pub fn open(name: Str, puzzle: Puzzle) -> Attempt {
  text = match @waiting_slot.value.first_where(change => change.name == name) {
    some(change) if change.is_latest() => change.text
    else => saved_text(name)
  }

  Attempt.from_saved(text, puzzle)
}

pub fn keep(name: Str, attempt: Attempt) {
  change = Change { name, text: attempt.to_saved(), replaces: saved_text(name) }
  save([change] + @waiting_slot.value.filter(other => other.name != name))
}

fn save(changes: [Change]) {
  var waiting = List<Change>()
  for change in changes {
    if change.is_latest() and not write(change.name, change.text) { waiting.push(change) }
  }

  hold(waiting)
}

// Returns false if it didn't fit.
fn write(name: Str, text: Text?) -> Bool {
  // So it can't reach the stars or the draft.
  claim before Storage.set(_, key, _) { key.starts_with("pink-purple-green.attempt.") }

  Storage.set(:local, key_for(name), text)
}

fn hold(waiting: List<Change>) {
  if waiting != @waiting_slot.value or @waiting_slot.has_failed { @waiting_slot.set(waiting) }
}

pub fn discard_specials_before(day: Date) {
  for key in Storage.keys(:local) {
    name = key.strip_prefix(attempts.key_prefix) else continue
    if special.date_of(name) is some(date) and date < day { _ = write(name, none) }
  }
}

// Attempts that didn't fit get another chance whenever the player leaves, or comes back.
task save_on_leaving {
  run while @waiting_slot.has_failed

  loop {
    await Window.wait_for(["visibilitychange", "pagehide"])
    save(@waiting_slot.value)
  }
}
