// Chooses a hint, which is one step from the player's drops toward a win within par.
import ./pouring { Drop, cups_after }
import ./puzzles { Puzzle }
import ./solver { Solver }

// `to_go` counts this drop too, and `place` counts from 0.
pub type Hint = pour(drop: Drop, to_go: Size) | take_out(place: Size)

// This is none if the drops already make the colors.
pub fn hint_for(puzzle: Puzzle, drops: [Drop]) -> Hint? {
  if is_won(puzzle, drops) { return none }
  if cooks_rest(puzzle, drops) is some(rest) { return follow_cook(puzzle, drops, rest) }

  solver = Solver(puzzle)
  for to_go in 1..=puzzle.par() - drops.size {
    if solver.can_win(drops, to_go) and solver.next_drop(drops, to_go - 1) is some(drop) {
      return :pour(drop, to_go)
    }
  }

  for count in 1..=drops.size {
    if latest_to_take_out(solver, drops, count, drops.size) is some(place) {
      return :take_out(place)
    }
  }

  panic("with every drop taken out, the cook's drops win")
}

// The cook's drops that haven't been poured, or none if a drop isn't one of the cook's.
fn cooks_rest(puzzle: Puzzle, drops: [Drop]) -> List<Drop>? {
  var rest = copy puzzle.solution
  for drop in drops { _ = rest.remove(try rest.find(drop)) }

  rest
}

// The cups may match before the cook's last drop, which then isn't one that's still to go.
fn follow_cook(puzzle: Puzzle, drops: [Drop], rest: [Drop]) -> Hint {
  var to_go: Size = 1
  while not is_won(puzzle, drops + rest[..to_go]) { to_go += 1 }

  :pour(rest[0], to_go)
}

// Of the ways to take out `count` of the drops that are before place `end`, so that a win within
// par can keep the rest, this finds the latest drop that any takes out.
fn latest_to_take_out(solver: Solver, drops: [Drop], count: Size, end: Size) -> Size? {
  for place in reverse 0..end {
    rest = drops[..place] + drops[place + 1..]
    is_enough = if count == 1 {
      can_keep(solver, rest)
    } else {
      latest_to_take_out(solver, rest, count - 1, place) is not none
    }

    if is_enough { return place }
  }

  none
}

fn can_keep(solver: Solver, drops: [Drop]) -> Bool {
  par = solver.puzzle.par()
  drops.is_empty() or (drops.size <= par and solver.can_win(drops, par - drops.size))
}

fn is_won(puzzle: Puzzle, drops: [Drop]) -> Bool {
  puzzles.shows(cups_after(puzzle.board, drops), puzzle.pattern)
}
