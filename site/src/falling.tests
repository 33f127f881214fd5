const one_peg = Pegboard.from_picture([
  "...........",
  "....o......",
  "...........",
  "...........",
  "...........",
])

const pyramid = Pegboard.from_picture([
  ".....o.....",
  "....o.o....",
  "...o.o.o...",
  "..o.o.o.o..",
  "...........",
])

fn landings(board: Pegboard, units: Units, x: Int) -> List<Int> {
  course = trace(board, Piece { units, x })
  List.filled_by(cup_count, place => course.units_into(place))
}

test "a drop that misses every peg lands whole" {
  expect landings(one_peg, 12, 340) == [0, 0, 0, 12, 0, 0, 0]
  expect landings(one_peg, 12, 30) == [12, 0, 0, 0, 0, 0, 0]
}

test "a square hit halves a drop, and an odd unit goes toward the middle" {
  expect landings(one_peg, 12, 300) == [0, 0, 6, 6, 0, 0, 0]
  expect landings(one_peg, 7, 300) == [0, 0, 3, 4, 0, 0, 0]
}

test "a glancing hit sends a little down the far side of the peg" {
  expect landings(one_peg, 10, 330) == [0, 0, 1, 9, 0, 0, 0]
  expect landings(one_peg, 10, 270) == [0, 0, 9, 1, 0, 0, 0]
}

test "a single unit rolls off a peg whole" {
  course = trace(one_peg, Piece { units: 1, x: 290 })
  expect course.fate is :rolls_off(_, onward) and onward.piece == Piece { units: 1, x: 280 }
}

test "the lighter piece is thrown further" {
  (larger, smaller) = strike(Piece { units: 10, x: 330 }, Hole { row: 1, column: 4 })
  expect larger == Piece { units: 9, x: 342 } and smaller == Piece { units: 1, x: 223 }
}

test "a drop on the line between two cups tips toward the middle" {
  expect [100, 300, 400, 600].map(x => place_below(x)) == [1, 3, 3, 5]
}

test "pieces split again on the pegs below" {
  expect landings(pyramid, 12, 350) == [0, 1, 4, 2, 4, 1, 0]
  expect landings(pyramid, 8, 310) == [0, 1, 2, 3, 2, 0, 0]
}

// The slow version keeps every piece in one list, and moves them all down a row at a time. It works
// in fractions, and shares only the drops' radii with the real one.
fn modeled_landings(board: Pegboard, units: Int, x: Int) -> List<Int> {
  var pieces: List<(Int, Int)> = [(units, x)]
  for row in 0..5 {
    pieces = pieces.flat_map(((size, at)) => modeled_row(board, row, size, at))
  }

  var totals = List.filled(7, 0)
  for (size, at) in pieces {
    totals[(if at > 350 { at - 1 } else { at }) / 100] += size
  }

  totals
}

fn modeled_row(board: Pegboard, row: Int, units: Int, x: Int) -> List<(Int, Int)> {
  for peg in board.pegs {
    center = 100 + 50 * peg.column
    range = 12 + splitting.radius(units)
    if peg.row != row or (x - center).abs() >= range { continue }
    share = F64(units * (range - (x - center).abs())) / F64(2 * range)
    cut = min(max(share.round().to_int_clamped(), 1), units / 2)
    side = if x == center {
      if x > 350 { -1 } else { 1 }
    } else if x > center {
      1
    } else {
      -1
    }

    return [(units - cut, side), (cut, -side)]
      .filter(((size, _)) => size > 0)
      .map(((size, way)) => {
        (size, center + way * (12 + splitting.radius(size) + 64 * (units - size) / units))
      })
  }

  [(units, x)]
}

test "every drop lands as it does in a slow model" (holes: List<Hole>, units: Units) {
  var board = copy pyramid
  for hole in holes { board.toggle(hole) }

  for x in 10..700 by 10 {
    expect landings(board, units, x) == modeled_landings(board, units, x)
  }
}
