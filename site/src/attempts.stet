// An unfinished attempt at a puzzle, which the browser keeps from one visit to the next.
import json { Json }

import ./pouring { Drop, Pours }
import ./puzzles { Puzzle }

// The hint is kept with the drops, or a reload would win its star back.
pub data Attempt { drops: List<Drop>, was_hinted: Bool }

pub Attempt is Json

pub const fresh = Attempt { drops: [], was_hinted: false }

// Reads what the browser kept. If there's nothing, or it makes no sense, the attempt is a fresh
// one.
pub fn Attempt.from_saved(text: Str?, puzzle: Puzzle) -> Attempt {
  // It's all that was saved or none of it, and always fits in the tray.
  claim result == fresh or (text is some(saved) and json.try_decode<Attempt>(saved) == result)
  claim result.drops.size <= puzzle.solution.size + 1

  attempt = json.try_decode<Attempt>(text else return fresh) else return fresh
  if attempt.drops.size <= puzzle.fresh_pours().allowed { attempt } else { fresh }
}

pub fn Attempt.pours(self, puzzle: Puzzle) -> Pours {
  require @drops.size <= puzzle.solution.size + 1
  claim result.drops == @drops and result.allowed == puzzle.solution.size + 1

  var pours = puzzle.fresh_pours()
  _ = pours.bring_back(@drops)
  pours
}

// Whatever is in a puzzle's tray, saving it and reading it back gives that very tray, and remembers
// any hint.
pub proof fn coming_back_changes_nothing(puzzle: Puzzle, pours: Pours, was_hinted: Bool) {
  require pours.allowed == puzzle.fresh_pours().allowed

  spec saved = json.encode(Attempt { drops: pours.drops, was_hinted })
  claim Attempt.from_saved(saved, puzzle).pours(puzzle) == pours
  claim Attempt.from_saved(saved, puzzle).was_hinted == was_hinted
}
