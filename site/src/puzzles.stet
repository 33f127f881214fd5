// A puzzle is a pegboard and a row of colors to make on it.
import ./chemistry { Shade, shade_at }
import ./falling { cup_count }
import ./pegboard { Pegboard }
import ./pouring { Cups, Drop, Pours, balance_of, cups_after }

pub const max_par = 4

pub type Pattern = [Shade; cup_count]
pub type Stars = Int where 1 <= it <= 3

// The pattern is always made by pouring `solution`, so every puzzle can be solved.
pub type Puzzle {
  pub readonly board: Pegboard,
  pub readonly solution: List<Drop>,
  pub readonly pattern: Pattern,
}
  claim 1 <= @solution.size <= max_par
  claim shows(cups_after(@board, @solution), @pattern)
  claim every place in 0..cup_count {
    shade_at(balance_of(@board, @solution, place)) == @pattern[place]
  }
  // Fresh cups are purple, so no puzzle starts out solved.
  claim @pattern.any(shade => shade != :purple)

// This is none if there are too many drops, or if they leave every cup purple.
pub fn Puzzle.of(board: Pegboard, solution: [Drop]) -> Puzzle? {
  claim (result is not none)
    == (1 <= solution.size <= max_par
      and cups_after(board, solution).any(cup => cup.lemon != cup.soda))
  claim if result is some(puzzle) { puzzle.board == board and puzzle.solution == solution }
  claim never panics except ["deep recursion"]
  claim terminates

  if not (1 <= solution.size <= max_par) { return none }
  pattern = pattern_of(cups_after(board, solution))
  if pattern.all(shade => shade == :purple) { return none }
  Puzzle { board, solution, pattern }
}

pub fn pattern_of(cups: Cups) -> Pattern {
  claim every place in 0..cup_count { result[place] == cups[place].shade() }

  var pattern = [Shade.purple; cup_count]
  for place, cup in cups { pattern[place] = cup.shade() }

  pattern
}

pub fn shows(cups: Cups, pattern: Pattern) -> Bool {
  claim result == every place in 0..cup_count { cups[place].shade() == pattern[place] }

  count_matches(cups, pattern) == cup_count
}

pub fn count_matches(cups: Cups, pattern: Pattern) -> Size {
  claim result == range_list(0, cup_count).count(place => cups[place].shade() == pattern[place])

  var matches: Size = 0
  for place, cup in cups {
    if cup.shade() == pattern[place] { matches += 1 }
  }

  matches
}

// How many drops the puzzle was made with.
pub fn Puzzle.par(self) -> Size { @solution.size }

pub spec fn makes_colors(puzzle: Puzzle, drops: [Drop]) -> Bool {
  every place in 0..cup_count {
    shade_at(balance_of(puzzle.board, drops, place)) == puzzle.pattern[place]
  }
}

// These drops and at most `count` more, of any liquid, size and mark, make the colors.
pub spec fn can_be_won(puzzle: Puzzle, drops: [Drop], count: Int) -> Bool {
  any more: List<Drop> { more.size <= count and makes_colors(puzzle, drops + more) }
}

// The player gets one drop to spare.
pub fn Puzzle.fresh_pours(self) -> Pours {
  claim result.drops.is_empty() and result.allowed == @solution.size + 1

  Pours(@par() + 1)
}

// The stars that these drops earn, or none if they don't make the pattern. The spare drop costs a
// star, and so does looking at any hints.
pub fn Puzzle.stars_for(self, drops: [Drop], was_hinted: Bool) -> Stars? {
  claim (result is not none) == shows(cups_after(@board, drops), @pattern)
  claim if result is some(stars) {
    spec used_spare = drops.size > @solution.size
    (stars == 3) == (not used_spare and not was_hinted)
      and (stars == 1) == (used_spare and was_hinted)
  }

  if not shows(cups_after(@board, drops), @pattern) { return none }
  3 - (if drops.size > @par() { 1 } else { 0 }) - (if was_hinted { 1 } else { 0 })
}

// Drops that made a puzzle's colors, and their stars. Saving takes one of these, and only this file
// can make one, so stars can't be saved for anything else.
pub type Win {
  pub readonly puzzle: Puzzle,
  pub readonly drops: List<Drop>,
  pub readonly was_hinted: Bool,
  pub readonly stars: Stars,
}
  claim @drops.size <= @puzzle.solution.size + 1
  claim @puzzle.stars_for(@drops, @was_hinted) == @stars

pub fn Win.of(puzzle: Puzzle, drops: [Drop], was_hinted: Bool) -> Win? {
  claim (result is not none)
    == (drops.size <= puzzle.solution.size + 1
      and shows(cups_after(puzzle.board, drops), puzzle.pattern))
  claim if result is some(win) {
    win.puzzle == puzzle and win.drops == drops and win.was_hinted == was_hinted
  }

  claim never panics except ["deep recursion"]
  claim terminates

  if drops.size > puzzle.fresh_pours().allowed { return none }
  Win { puzzle, drops, was_hinted, stars: try puzzle.stars_for(drops, was_hinted) }
}

pub proof fn every_puzzle_can_be_won(puzzle: Puzzle) {
  claim puzzle.solution.size <= puzzle.fresh_pours().allowed
  claim if puzzle.stars_for(puzzle.solution, false) returns stars { stars == 3 }
}

pub proof fn no_puzzle_is_won_without_pouring(puzzle: Puzzle, was_hinted: Bool) {
  claim if puzzle.stars_for([], was_hinted) returns stars { stars is none }
}
