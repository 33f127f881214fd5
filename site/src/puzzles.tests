const lemon = Drop { liquid: :lemon, units: 5, mark: 5 }
const soda = Drop { liquid: :soda, units: 5, mark: 5 }
const dab = Drop { liquid: :soda, units: 1, mark: 65 }

fn on_bare_board(drops: [Drop]) -> Puzzle? { Puzzle.of(Pegboard(), drops) }

test "a puzzle asks for the colors that its drops make" {
  expect on_bare_board([lemon, dab]) is some(puzzle)
    and puzzle.pattern == [:pink, :purple, :purple, :purple, :purple, :purple, :blue]
}

test "there's no puzzle without drops, with too many, or if they all cancel" {
  expect on_bare_board([]) is none
  expect on_bare_board([lemon, soda]) is none
  expect on_bare_board([lemon; 4]) is not none
  expect on_bare_board([lemon; 5]) is none
}

test "any drops that make the colors win, and the spare drop and hints each cost a star" {
  puzzle = on_bare_board([lemon]) else panic("the drop turns a cup pink")
  half = Drop { ..lemon, units: 2 }
  expect puzzle.stars_for([Drop { ..lemon, units: 9, mark: 8 }], false) == 3
  expect puzzle.stars_for([lemon], true) == 2
  expect puzzle.stars_for([half, half], false) == 2
  expect puzzle.stars_for([half, half], true) == 1
  expect puzzle.stars_for([half], false) is none
  expect puzzle.stars_for([lemon, dab], false) is none
}

test "the right colors aren't a win if they took more than the spare drop" {
  puzzle = on_bare_board([lemon]) else panic("the drop turns a cup pink")
  expect Win.of(puzzle, [lemon, lemon], false)?.stars == 2
  expect Win.of(puzzle, [lemon, lemon, lemon], false) is none
}
