// An unfinished attempt at a puzzle, which the browser keeps from one visit to the next.
import json { Json }

import ./pouring { Drop, Pours }
import ./puzzles { Puzzle }

// The hint is kept with the drops, or a reload would win its star back.
pub data Attempt { drops: List<Drop>, was_hinted: Bool }

pub Attempt is Json { is_saved = true }

pub const fresh = Attempt { drops: [], was_hinted: false }

// The text to keep. A fresh attempt has none, so it can be saved even when storage is full.
pub fn Attempt.to_saved(self) -> Text? {
  if self == fresh { none } else { json.encode(self) }
}

// Reads what the browser kept. If there's nothing, or it makes no sense, the attempt is a fresh
// one.
pub fn Attempt.from_saved(text: Str?, puzzle: Puzzle) -> Attempt {
  // It's all that was saved or none of it, and always fits in the tray.
  claim result == fresh or (text is some(saved) and json.try_decode<Attempt>(saved) == result)
  claim result.drops.size <= puzzle.solution.size + 1

  attempt = json.try_decode<Attempt>(text else return fresh) else return fresh
  if attempt.drops.size <= puzzle.fresh_pours().allowed { attempt } else { fresh }
}

pub fn Attempt.pours(self, puzzle: Puzzle) -> Pours {
  require @drops.size <= puzzle.solution.size + 1
  claim result.drops == @drops and result.allowed == puzzle.solution.size + 1

  Pours.of(puzzle.fresh_pours().allowed, @drops)
}

// Whatever is in a puzzle's tray, saving it and reading it back gives that very tray, and remembers
// any hint.
pub proof fn coming_back_changes_nothing(puzzle: Puzzle, pours: Pours, was_hinted: Bool) {
  require pours.allowed == puzzle.fresh_pours().allowed

  spec saved = Attempt { drops: pours.drops, was_hinted }.to_saved()
  claim Attempt.from_saved(saved, puzzle).pours(puzzle) == pours
  claim Attempt.from_saved(saved, puzzle).was_hinted == was_hinted
}

pub const key_prefix = "pink-purple-green.attempt."

// Each puzzle's attempt has a key of its own, so that neither damage to another nor a tab on
// another can touch it. `name` is the one that the puzzle's stars are saved under.
pub fn key_for(name: Str) -> Text {
  claim result.starts_with(key_prefix)

  "{key_prefix}{name}"
}

pub proof fn no_two_puzzles_share_a_key(name: Str, other: Str) {
  require name != other
  claim key_for(name) != key_for(other)
}
