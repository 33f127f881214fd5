// The board of holes that pegs are pushed into. Here x runs to the right, from the left edge of the
// first cup.
import ./splitting { Units, reach }

pub const width = 700
pub const row_count = 5
pub const column_count = 11

const first_column_x = 100
const column_spacing = 50

pub type Row = Int where 0 <= it < row_count
pub type Column = Int where 0 <= it < column_count

pub data Hole { row: Row, column: Column }

pub fn Hole.x(self) -> Int { first_column_x + @column * column_spacing }

pub fn all_holes() -> List<Hole> {
  var holes = List<Hole>()
  for row in 0..row_count {
    for column in 0..column_count { holes.push(Hole { row, column }) }
  }

  holes
}

// Two pegs in neighboring holes of a row would leave a large drop no room to pass.
fn are_crowded(a: Hole, b: Hole) -> Bool {
  claim result == (a == b or are_neighbors(a, b))

  a.row == b.row and -1 <= a.column - b.column <= 1
}

spec fn are_neighbors(a: Hole, b: Hole) -> Bool {
  a.row == b.row and (a.column == b.column + 1 or b.column == a.column + 1)
}

pub type Pegboard { pub readonly pegs: List<Hole> }
  claim every a in @pegs {
    every b in @pegs { a == b or not are_crowded(a, b) }
  }

pub fn Pegboard.new() -> Pegboard { Pegboard { pegs: [] } }

// Reads a picture with a line for each row, in which "o" is a peg.
pub fn Pegboard.from_picture(lines: [Str]) -> Pegboard {
  var board = Pegboard()
  for hole in all_holes() {
    if lines[hole.row][hole.column] == 'o' { board.add(hole) }
  }

  board
}

pub fn Pegboard.has_peg(self, hole: Hole) -> Bool { @pegs.has(hole) }

// Pushes a peg in, and pulls out any that would crowd it.
pub fn Pegboard.add(edit self, hole: Hole) {
  claim @has_peg(hole)
  claim every other: Hole {
    other == hole or @pegs.has(other) == ((old @pegs).has(other) and not are_neighbors(other, hole))
  }

  @pegs.retain(peg => not are_crowded(peg, hole))
  @pegs.push(hole)
}

pub fn Pegboard.toggle(edit self, hole: Hole) {
  claim @pegs.has(hole) != (old @pegs).has(hole)
  claim every other: Hole {
    other == hole or @pegs.has(other) == ((old @pegs).has(other) and not are_neighbors(other, hole))
  }

  if @has_peg(hole) { @pegs.retain(peg => peg != hole) } else { @add(hole) }
}

// The peg in this row that a drop falling at `x` would hit. There's never more than one.
pub fn Pegboard.peg_in_way(self, row: Row, x: Int, units: Units) -> Hole? {
  claim every peg in @pegs {
    (result == peg) == (peg.row == row and -reach(units) < x - peg.x() < reach(units))
  }

  claim if result is some(peg) { @has_peg(peg) }

  @pegs.first_where(peg => peg.row == row and (x - peg.x()).abs() < reach(units))
}
