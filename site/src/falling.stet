// Follows a drop down the pegboard, through every split, to the cups.
import ./pegboard { Hole, Pegboard, row_count }
import ./splitting { Units, reach, shaving }

must only panic explicitly

pub const cup_count = 7
pub const cup_width = 100

// How much wider the gap between two pieces gets as they spring apart.
const spring = 64
const middle_x = pegboard.width / 2

// A cup's position in the row, counting from the left.
pub type Place = Int where 0 <= it < cup_count

// Some liquid that's falling straight down at `x`.
pub data Piece { units: Units, x: Int } where 0 < x < pegboard.width

// What happens to a piece at the end of its fall.
pub type Fate =
  | lands(place: Place)
  | rolls_off(peg: Hole, onward: Course)
  | splits(peg: Hole, larger: Course, smaller: Course)

// A piece, and all that becomes of it. These claims hold at every peg on the way down.
pub type Course { pub readonly piece: Piece, pub readonly fate: Fate }
  claim match @fate {
    :lands(place) => is_over(place, @piece)
    :rolls_off(_, onward) => @piece.units == 1 and onward.piece.units == 1
    :splits(_, larger, smaller) =>
      @piece.units > 1 and larger.piece.units + smaller.piece.units == @piece.units
  }
  // The smaller piece is the shaving for that hit, and the two go down opposite sides of the peg.
  claim if @fate is :splits(peg, larger, smaller) {
    is_in_way(peg, @piece)
      and smaller.piece.units == shaving(@piece.units, (@piece.x - peg.x()).abs())
      and (larger.piece.x < peg.x() < smaller.piece.x or smaller.piece.x < peg.x() < larger.piece.x)
  }
  // The larger piece, or a single unit, stays on its own side of the peg.
  claim match @fate {
    :lands(_) => true
    :rolls_off(peg, kept) | :splits(peg, kept, _) => if goes_right_of(peg.x(), @piece) {
      kept.piece.x > peg.x()
    } else {
      kept.piece.x < peg.x()
    }
  }
  // The lighter piece is thrown further, and equal pieces are thrown equally far.
  claim if @fate is :splits(peg, larger, smaller) {
    spec near = (larger.piece.x - peg.x()).abs()
    spec far = (smaller.piece.x - peg.x()).abs()
    if larger.piece.units > smaller.piece.units { near < far } else { near == far }
  }

// In a dead heat, a piece goes toward the middle of the board, and at the very middle it goes
// right.
spec fn goes_right_of(line_x: Int, piece: Piece) -> Bool {
  if piece.x == line_x { line_x * 2 <= pegboard.width } else { piece.x > line_x }
}

spec fn is_over(place: Int, piece: Piece) -> Bool {
  goes_right_of(place * cup_width, piece) and not goes_right_of((place + 1) * cup_width, piece)
}

spec fn is_in_way(peg: Hole, piece: Piece) -> Bool {
  -reach(piece.units) < piece.x - peg.x() < reach(piece.units)
}

// This piece stops at the first peg in its way, and only lands if there's none. So does every piece
// that comes of it, starting from the row just below that peg.
pub spec fn follows_pegs(board: Pegboard, course: Course, from_row: Int) -> Bool {
  match course.fate {
    :lands(_) => is_clear(board, course.piece, from_row, row_count)
    :rolls_off(peg, onward) => is_first_in_way(board, peg, course.piece, from_row)
      and follows_pegs(board, onward, peg.row + 1)
    :splits(peg, larger, smaller) => is_first_in_way(board, peg, course.piece, from_row)
      and follows_pegs(board, larger, peg.row + 1)
      and follows_pegs(board, smaller, peg.row + 1)
  }
}

spec fn is_first_in_way(board: Pegboard, peg: Hole, piece: Piece, from_row: Int) -> Bool {
  board.pegs.has(peg)
    and peg.row >= from_row
    and is_in_way(peg, piece)
    and is_clear(board, piece, from_row, peg.row)
}

spec fn is_clear(board: Pegboard, piece: Piece, from_row: Int, before_row: Int) -> Bool {
  every peg in board.pegs {
    not (from_row <= peg.row < before_row and is_in_way(peg, piece))
  }
}

// The course of a piece that starts just above `from_row`.
pub fn trace(board: Pegboard, piece: Piece, from_row: Size = 0) -> Course {
  decreases max(row_count - from_row, 0)
  claim result.piece == piece
  claim follows_pegs(board, result, from_row)
  claim terminates

  if from_row >= row_count { return Course { piece, fate: :lands(place_below(piece.x)) } }
  peg = board.peg_in_way(from_row, piece.x, piece.units)
    else return trace(board, piece, from_row: from_row + 1)

  (larger, smaller) = strike(piece, peg)
  onward = trace(board, larger, from_row: from_row + 1)
  fate: Fate = match smaller {
    some(shaved) => :splits(peg, onward, trace(board, shaved, from_row: from_row + 1))
    none => :rolls_off(peg, onward)
  }

  Course { piece, fate }
}

// The pieces that leave a peg. The larger stays on the side that the drop came down, and the
// shaving, if there is one, goes down the other.
fn strike(piece: Piece, peg: Hole) -> (Piece, Piece?) {
  proved require is_in_way(peg, piece)

  shaved = shaving(piece.units, (piece.x - peg.x()).abs())
  kept = piece.units - shaved
  side = if tips_right(piece.x, peg.x()) { 1 } else { -1 }
  larger = Piece { units: kept, x: peg.x() + side * throw(kept, piece.units) }
  if shaved == 0 { return (larger, none) }
  (larger, Piece { units: shaved, x: peg.x() - side * throw(shaved, piece.units) })
}

// How far from the peg's center a piece comes down. The lighter of two pieces is thrown further.
fn throw(units: Units, whole: Units) -> Int { reach(units) + spring * (whole - units) / whole }

// Which way something at `x` falls off a point. In a dead heat, it tips toward the board's middle.
fn tips_right(x: Int, point_x: Int) -> Bool { x > point_x or (x == point_x and x <= middle_x) }

fn place_below(x: Int) -> Place {
  proved require 0 < x < pegboard.width

  place = x / cup_width
  if tips_right(x, place * cup_width) { place } else { place - 1 }
}

// The pieces that are left when all the pegs have been passed.
spec fn last_pieces(course: Course) -> [Piece] {
  match course.fate {
    :lands(_) => [course.piece]
    :rolls_off(_, onward) => last_pieces(onward)
    :splits(_, larger, smaller) => last_pieces(larger) + last_pieces(smaller)
  }
}

// How many of this course's units end up in one cup.
pub fn Course.units_into(self, place: Place) -> Size {
  claim result <= @piece.units

  // A cup gets all of each piece that comes down over it, and nothing else.
  claim result
    == last_pieces(self).sum(piece => if is_over(place, piece) { piece.units } else { 0 })

  match @fate {
    :lands(landing) => if landing == place { @piece.units } else { 0 }
    :rolls_off(_, onward) => onward.units_into(place)
    :splits(_, larger, smaller) => larger.units_into(place) + smaller.units_into(place)
  }
}

// Every unit of a drop ends up in exactly one cup.
pub proof fn nothing_is_spilled(course: Course) {
  claim range_list(0, cup_count).sum(place => course.units_into(place)) == course.piece.units

  match course.fate {
    :lands(landing) => {
      prove every place in 0..cup_count {
        course.units_into(place) == if place == landing { course.piece.units } else { 0 }
      }
    }
    :rolls_off(_, onward) => {
      nothing_is_spilled(onward)
      prove every place in 0..cup_count { course.units_into(place) == onward.units_into(place) }
    }
    :splits(_, larger, smaller) => {
      nothing_is_spilled(larger)
      nothing_is_spilled(smaller)
      prove range_list(0, cup_count).sum(place => course.units_into(place))
        == range_list(0, cup_count)
          .sum(place => larger.units_into(place) + smaller.units_into(place))
    }
  }
}
