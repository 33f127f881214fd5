const corners = Pegboard.from_picture([
  "o.........o",
  "...........",
  "...........",
  "...........",
  ".....o.....",
])

test "a picture puts its pegs in the right places" {
  expect corners.pegs.map(peg => (peg.row, peg.x())) == [(0, 100), (0, 600), (4, 350)]
}

test "a large drop hits a peg that a small one slips past" {
  expect corners.peg_in_way(4, 380, 12) == Hole { row: 4, column: 5 }
  expect corners.peg_in_way(4, 380, 5) is none
  expect corners.peg_in_way(3, 350, 12) is none
}

test "a new peg pushes out its neighbors in the row, and no others" {
  var board = Pegboard()
  for (row, column) in [(1, 2), (1, 4), (1, 6), (2, 3)] { board.toggle(Hole { row, column }) }
  board.toggle(Hole { row: 1, column: 3 })
  expect board.pegs.map(peg => (peg.row, peg.column)) == [(1, 6), (2, 3), (1, 3)]
  board.toggle(Hole { row: 2, column: 3 })
  expect board.pegs.map(peg => (peg.row, peg.column)) == [(1, 6), (1, 3)]
}
