// Chooses a hint, which is one step from the player's drops toward a win within par.
import ./falling
import ./pouring { Drop, Pours, balance_of, cups_after }
import ./puzzles { Puzzle, Win, can_be_won, makes_colors, max_par }
import ./solver { Solver }

// `to_go` counts this drop too, and `place` counts from 0.
pub type Hint = pour(drop: Drop, to_go: Size) | take_out(place: Size)

// A win within par can keep all these drops.
spec fn can_all_stay(puzzle: Puzzle, drops: [Drop]) -> Bool {
  can_be_won(puzzle, drops, puzzle.solution.size - drops.size)
}

pub fn hint_for(puzzle: Puzzle, drops: [Drop]) -> Hint? {
  require drops.size <= max_par + 1
  claim (result is none) == makes_colors(puzzle, drops)

  // A drop to pour leads to a win within par, in no more drops than it says.
  claim if result is some(:pour(drop, to_go)) {
    drops.size + to_go <= puzzle.solution.size and can_be_won(puzzle, drops + [drop], to_go - 1)
  }

  // Nobody is told to take out a drop when a win within par could keep them all.
  claim if result is some(:take_out(place)) {
    place < drops.size and not can_all_stay(puzzle, drops)
  }

  claim never panics except ["deep recursion"]
  claim terminates

  if is_won(puzzle, drops) { return none }
  if cooks_rest(puzzle, drops) is some(rest) { return follow_cook(puzzle, drops, rest) }

  search = Solver(puzzle)
  for to_go in 1..=puzzle.par() - drops.size {
    invariant not can_be_won(puzzle, drops, to_go - 1)

    proof solver.wins_take_a_drop(puzzle, drops, to_go)
    if search.can_win(drops, to_go) and search.next_drop(drops, to_go - 1) is some(drop) {
      return :pour(drop, to_go)
    }
  }

  for count in 1..drops.size + 1 {
    invariant count <= drops.size

    if latest_to_take_out(search, drops, count, drops.size) is some(place) {
      return :take_out(place)
    }
  }

  panic("with every drop taken out, the cook's drops win")
}

// The cook's drops that haven't been poured, or none if a drop isn't one of the cook's.
fn cooks_rest(puzzle: Puzzle, drops: [Drop]) -> List<Drop>? {
  claim if result is some(rest) { is_permutation(drops + rest, puzzle.solution) }
  claim if drops.is_empty() { result is not none }

  var rest = copy puzzle.solution
  for at, drop in drops {
    invariant is_permutation(drops[..at] + rest, puzzle.solution)

    _ = rest.remove(try rest.find(drop))
  }

  rest
}

// The cups may match before the cook's last drop, which then isn't one that's still to go.
fn follow_cook(puzzle: Puzzle, drops: [Drop], rest: [Drop]) -> Hint {
  proved require is_permutation(drops + rest, puzzle.solution) and not makes_colors(puzzle, drops)
  claim result is :pour(drop, to_go)
    and to_go <= rest.size
    and can_be_won(puzzle, drops + [drop], to_go - 1)

  proof cooks_drops_win(puzzle, drops + rest)
  var to_go: Size = 1
  while not is_won(puzzle, drops + rest[..to_go]) { to_go += 1 }

  proof solver.wins_with(puzzle, drops + [rest[0]], rest[1..to_go], to_go - 1)
  :pour(rest[0], to_go)
}

// Of the ways to take out `count` of the drops that are before place `end`, so that a win within
// par can keep the rest, this finds the latest drop that any takes out.
fn latest_to_take_out(search: Solver, drops: [Drop], count: Size, end: Size) -> Size? {
  proved require 1 <= count and end <= drops.size <= max_par + 1
  claim if result is some(place) { place < end }

  // Taking out all the drops always works.
  claim if count == drops.size and end == drops.size { result is not none }

  for place in reverse 0..end {
    invariant if count == drops.size and end == drops.size { place == end }

    rest = drops[..place] + drops[place + 1..]
    is_enough = if count == 1 {
      can_keep(search, rest)
    } else {
      latest_to_take_out(search, rest, count - 1, place) is not none
    }

    if is_enough { return place }
  }

  none
}

fn can_keep(search: Solver, drops: [Drop]) -> Bool {
  par = search.puzzle.par()
  drops.is_empty() or (drops.size <= par and search.can_win(drops, par - drops.size))
}

fn is_won(puzzle: Puzzle, drops: [Drop]) -> Bool {
  proved require drops.size <= max_par + 1
  claim result == makes_colors(puzzle, drops)
  claim never panics except ["deep recursion"]

  puzzles.shows(cups_after(puzzle.board, drops), puzzle.pattern)
}

proof fn cooks_drops_win(puzzle: Puzzle, drops: [Drop]) {
  require is_permutation(drops, puzzle.solution)
  claim makes_colors(puzzle, drops)
}

// Does as each hint says, unless the drops have already won. The page never calls this, which is
// here for its claims.
pub fn win_by_hints(puzzle: Puzzle, take pours: Pours) -> Win? {
  require pours.allowed == puzzle.solution.size + 1
  claim (result is none) == makes_colors(puzzle, (old pours).drops)
  claim if result is some(win) { win.drops.size <= puzzle.solution.size and win.stars == 2 }
  claim never panics except ["deep recursion"]
  claim terminates

  if is_won(puzzle, pours.drops) { return none }
  while hint_for(puzzle, pours.drops) is some(hint) {
    invariant pours.drops.size <= puzzle.solution.size or not makes_colors(puzzle, pours.drops)

    // Drops come out until the rest can stay, and from then on they're only poured.
    decreases if can_all_stay(puzzle, pours.drops) {
      puzzle.solution.size - pours.drops.size
    } else {
      pours.allowed + pours.drops.size
    }

    match hint {
      :pour(drop, _) => _ = pours.add(drop)
      :take_out(place) => _ = pours.take_out(place)
    }
  }

  Win.of(puzzle, pours.drops, true)
}
