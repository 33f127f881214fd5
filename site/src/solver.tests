import ./playing { lemon, soda }
import ./recipes { book }

test "of the drops that would do, the largest comes first, then lemon, then the lowest mark" {
  puzzle =
    Puzzle.of(Pegboard(), [soda(4, 5), lemon(4, 65), lemon(1, 35)]) else panic("it has colors")
  solver = Solver(puzzle)
  expect solver.next_drop([], 2) == lemon(12, 61)
  expect solver.next_drop([lemon(4, 65)], 1) == soda(12, 3)
  expect solver.next_drop([lemon(4, 65), soda(4, 5)], 0) == lemon(3, 30)
  expect solver.next_drop([], 1) is none
}

test "every recipe can be won in its par, and in no fewer drops" {
  set_time_limit(120s)
  for recipe in book {
    solver = Solver(recipe.puzzle)
    expect solver.can_win([], recipe.puzzle.par())
    expect not solver.can_win([], recipe.puzzle.par() - 1)
  }
}

test "it takes a whole drop of each liquid to mend a cup that's 12 off each way" {
  puzzle = Puzzle.of(Pegboard(), [lemon(1, 35)]) else panic("it has a color")
  solver = Solver(puzzle)
  poured = [lemon(1, 35), lemon(12, 5), soda(12, 65)]
  expect solver.can_win(poured, 2) and not solver.can_win(poured, 1)
  expect not solver.can_win(poured + [lemon(1, 5)], 2)
}
