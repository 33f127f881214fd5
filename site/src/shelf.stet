// The unfinished attempts that the browser keeps. They're read only as a puzzle opens, so each tab
// goes on with its own drops.
import ./attempts { Attempt, key_for }
import ./puzzles { Puzzle }

pub fn open(name: Str, puzzle: Puzzle) -> Attempt {
  Attempt.from_saved(Storage.get(:local, key_for(name)), puzzle)
}

pub fn keep(name: Str, attempt: Attempt) {
  _ = Storage.set(:local, key_for(name), attempt.to_saved())
}
