// Compares the hints with a slow model of README.md's rules, which tries everything.
import ./chemistry { Cup, Liquid }
import ./designs { Design }
import ./pegboard { Hole, Pegboard }
import ./playing { lemon, soda }
import ./pouring { Cups, first_mark, last_mark }
import ./recipes { book }

// Every drop, and each different way that one can fill the cups.
data Model { puzzle: Puzzle, drops: List<Drop>, outcomes: List<Cups> }

fn Model.new(puzzle: Puzzle) -> Model {
  var drops = List<Drop>()
  for mark in first_mark..=last_mark {
    for units in 1..=12 { drops.extend([soda(units, mark), lemon(units, mark)]) }
  }

  var outcomes = List<Cups>()
  for cups in Set.of(drops.map(drop => cups_after(puzzle.board, [drop]))) { outcomes.push(cups) }

  Model { puzzle, drops, outcomes }
}

fn Model.can_match(self, cups: Cups, outcomes: [Cups], more: Int) -> Bool {
  if more < 0 { return false }
  if puzzles.shows(cups, @puzzle.pattern) { return true }
  if more == 0 { return false }
  for at, outcome in outcomes {
    var mixed = cups
    for place, cup in outcome {
      mixed[place] = Cup { lemon: cups[place].lemon + cup.lemon, soda: cups[place].soda + cup.soda }
    }

    if @can_match(mixed, outcomes[at..], more - 1) { return true }
  }

  false
}

fn Model.wins_within(self, drops: [Drop], more: Int) -> Bool {
  @can_match(cups_after(@puzzle.board, drops), @outcomes, more)
}

fn Model.hint(self, mine: [Drop]) -> Hint? {
  if @wins_within(mine, 0) { return none }
  cooks = @puzzle.solution
  if mine.all(drop => times(mine, drop) <= times(cooks, drop)) {
    var unpoured = List<Drop>()
    for at, drop in cooks {
      if times(cooks[..at], drop) >= times(mine, drop) { unpoured.push(drop) }
    }

    for to_go in 1..=unpoured.size {
      if @wins_within(mine + unpoured[..to_go], 0) { return :pour(unpoured[0], to_go) }
    }
  }

  for to_go in 1..=cooks.size - mine.size {
    if not @wins_within(mine, to_go) { continue }
    ranked = @drops.sorted_by(drop => (-drop.units, drop.liquid != Liquid.lemon, drop.mark))
    return :pour(try ranked.first_where(drop => @wins_within(mine + [drop], to_go - 1)), to_go)
  }

  // Each way is the places that it takes out.
  var ways: List<List<Size>> = [[]]
  for place in 0..mine.size { ways += ways.map(way => way + [Size(place)]) }

  for count in 1..=mine.size {
    working = ways.filter(way => way.size == count and @keeps_rest(mine, way))
    if working.flat_map(way => way).max() is some(place) { return :take_out(place) }
  }

  none
}

fn Model.keeps_rest(self, mine: [Drop], way: [Size]) -> Bool {
  var rest = List<Drop>()
  for place, drop in mine {
    if not way.has(place) { rest.push(drop) }
  }

  rest.is_empty() or @wins_within(rest, @puzzle.par() - rest.size)
}

fn times(drops: [Drop], drop: Drop) -> Size { drops.count(other => other == drop) }

// Does as each hint says, and returns the hints.
fn follow_hints(puzzle: Puzzle, mine: [Drop]) -> List<Hint> {
  var drops: List<Drop> = mine, hints = List<Hint>()
  while hint_for(puzzle, drops) is some(hint) {
    hints.push(hint)
    match hint {
      :pour(drop, _) => drops.push(drop)
      :take_out(place) => _ = drops.remove(place)
    }
  }

  if not hints.is_empty() { expect puzzles.Win.of(puzzle, drops, true)?.stars == 2 }
  hints
}

// A player's drop is often one of the cook's, or a mark away from one.
type Choice = cooks(index: u8) | nearly(index: u8) | other(Drop)
type Choices = List<Choice> where it.size <= 5
type UpToThree = List<Drop> where 1 <= it.size <= 3
type UpToFour = List<Drop> where 1 <= it.size <= 4

fn board_with(pegs: [Hole]) -> Pegboard {
  var board = Pegboard()
  for peg in pegs { board.add(peg) }

  board
}

fn drops_of(puzzle: Puzzle, choices: [Choice]) -> List<Drop> {
  choices[..min(choices.size, puzzle.par() + 1)].map(choice => match choice {
    :cooks(index) => puzzle.solution[Int(index) % puzzle.par()]
    :nearly(index) => {
      drop = puzzle.solution[Int(index) % puzzle.par()]
      Drop { ..drop, mark: if drop.mark == last_mark { drop.mark - 1 } else { drop.mark + 1 } }
    }
    :other(drop) => drop
  })
}

test "on any board, the hint is the model's" (
  pegs: List<Hole>,
  cooks: UpToThree,
  choices: Choices,
) {
  set_time_limit(120s)
  puzzle = Puzzle.of(board_with(pegs), cooks) else return
  mine = drops_of(puzzle, choices)
  expect hint_for(puzzle, mine) == Model(puzzle).hint(mine)
}

// With a single peg there are few enough outcomes for the model to try every three of them.
test "with a par of four, the hint is the model's" (peg: Hole, cooks: [Drop; 4], choices: Choices) {
  set_time_limit(120s)
  puzzle = Puzzle.of(board_with([peg]), cooks) else return
  mine = drops_of(puzzle, choices)
  expect hint_for(puzzle, mine) == Model(puzzle).hint(mine)
}

test "whatever was poured, the hints win two stars, and count down to the last drop" (
  pegs: List<Hole>,
  cooks: UpToFour,
  choices: Choices,
) {
  set_time_limit(120s)
  puzzle = Puzzle.of(board_with(pegs), cooks) else return
  hints = follow_hints(puzzle, drops_of(puzzle, choices))
  for at, hint in hints {
    if hint is :pour(_, to_go) { expect to_go == hints.size - at }
  }
}

test "from fresh cups, every recipe's hints are the cook's drops" {
  for recipe in book {
    cooks = recipe.puzzle.solution
    expect follow_hints(recipe.puzzle, [])
      == List.filled_by(cooks.size, at => Hint.pour(cooks[at], cooks.size - at))
  }
}

test "a drop of the cook's that would come after the win isn't counted as still to go" {
  puzzle = Puzzle.of(Pegboard(), [lemon(5, 5), lemon(1, 5)]) else panic("it has a color")
  expect follow_hints(puzzle, []) == [:pour(lemon(5, 5), 1)]
}

test "a drop that's poured more often than the cook pours it isn't among the cook's" {
  puzzle = Puzzle.of(Pegboard(), [lemon(2, 5), soda(2, 65)]) else panic("it has colors")
  expect follow_hints(puzzle, [lemon(2, 5), lemon(2, 5)]) == [:take_out(1), :pour(soda(2, 65), 1)]
}

test "taking out one early drop comes before taking out two later ones" {
  puzzle = Puzzle.of(Pegboard(), [lemon(2, 5), lemon(2, 5)]) else panic("it has a color")
  expect follow_hints(puzzle, [soda(8, 5), lemon(2, 5), lemon(3, 5)]) == [:take_out(0)]
}

// A search for slow hints, over boards, cooks and trays, found none that takes more work than this.
test "on a crowded board, a full tray of which nothing can stay is emptied from its end" {
  design =
    Design.from_code("045204a90151054a012104000b30000b14000806010c2f") else panic("it's a code")
  puzzle = Puzzle.of(design.board, design.drops) else panic("it has colors")
  mine = [lemon(11, 16), lemon(10, 16), lemon(9, 15), lemon(10, 16), lemon(11, 16)]
  expect follow_hints(puzzle, mine)[..5] == List.filled_by(5, at => Hint.take_out(4 - at))
}
