// Pours drops through a pegboard into the row of cups, and limits how many may be poured.
import json { Json }

import ./chemistry { Cup, Liquid }
import ./falling { Course, Piece, Place, cup_count }
import ./pegboard { Pegboard }
import ./splitting { Units, max_units }

// The dropper stops at the marks on a ruler. At the first and last, the largest drop just fits.
pub const mark_spacing = 10
pub const first_mark = 3
pub const last_mark = 67

pub type Mark = Int where first_mark <= it <= last_mark

// One squeeze of the dropper.
pub data Drop { liquid: Liquid, units: Units, mark: Mark }

pub Drop is Json

pub fn Drop.x(self) -> Int { @mark * mark_spacing }

pub fn Drop.course(self, board: Pegboard) -> Course {
  // The whole drop starts at its mark, above the top row.
  claim result.piece.units == @units and result.piece.x == @mark * mark_spacing
  claim falling.follows_pegs(board, result, 0)

  falling.trace(board, Piece { units: @units, x: @x() })
}

pub type Cups = [Cup; cup_count]

spec fn units_poured(drops: [Drop], liquid: Liquid) -> Int {
  drops.sum(drop => if drop.liquid == liquid { drop.units } else { 0 })
}

pub spec fn units_landed(board: Pegboard, drops: [Drop], liquid: Liquid, place: Place) -> Int {
  claim 0 <= result <= drops.size * max_units

  drops.sum(drop => if drop.liquid == liquid { drop.course(board).units_into(place) } else { 0 })
}

pub spec fn balance_of(board: Pegboard, drops: [Drop], place: Place) -> Int {
  claim result.abs() <= drops.size * max_units

  units_landed(board, drops, :lemon, place) - units_landed(board, drops, :soda, place)
}

// Each cup holds just what these drops sent into it.
spec fn are_filled_by(cups: Cups, board: Pegboard, drops: [Drop]) -> Bool {
  every place in 0..cup_count {
    cups[place].lemon == units_landed(board, drops, :lemon, place)
      and cups[place].soda == units_landed(board, drops, :soda, place)
  }
}

// The cups after these drops have fallen into fresh ones.
pub fn cups_after(board: Pegboard, drops: [Drop]) -> Cups {
  claim are_filled_by(result, board, drops)

  // The cups hold all of each liquid that was poured, and no more.
  claim result.sum(cup => cup.lemon) == units_poured(drops, :lemon)
  claim result.sum(cup => cup.soda) == units_poured(drops, :soda)

  var cups = [Cup {}; cup_count]
  for at, drop in drops {
    invariant are_filled_by(cups, board, drops[..at])
    invariant every place in 0..cup_count {
      cups[place].lemon <= at * max_units and cups[place].soda <= at * max_units
    }

    invariant cups.sum(cup => cup.lemon) == units_poured(drops[..at], :lemon)
    invariant cups.sum(cup => cup.soda) == units_poured(drops[..at], :soda)

    cups = cups_with(cups, drop.liquid, drop.course(board))
  }

  cups
}

pub proof fn order_makes_no_difference(board: Pegboard, drops: [Drop], shuffled: [Drop]) {
  require is_permutation(drops, shuffled)
  claim if cups_after(board, drops) returns one and cups_after(board, shuffled) returns other {
    one == other
  }
}

// The cups after one more drop has run its course.
pub fn cups_with(cups: Cups, liquid: Liquid, course: Course) -> Cups {
  claim every place in 0..cup_count {
    every kind: Liquid {
      result[place].units_of(kind)
        == cups[place].units_of(kind) + (if kind == liquid { course.units_into(place) } else { 0 })
    }
  }

  claim result.sum(cup => cup.lemon)
    == cups.sum(cup => cup.lemon) + (if liquid == :lemon { course.piece.units } else { 0 })
  claim result.sum(cup => cup.soda)
    == cups.sum(cup => cup.soda) + (if liquid == :soda { course.piece.units } else { 0 })

  proof falling.nothing_is_spilled(course)
  var filled = cups
  for place in 0..cup_count { filled[place].add(liquid, course.units_into(place)) }

  filled
}

// The drops that have been poured so far, of the few that are allowed.
pub type Pours { pub readonly allowed: Size, pub readonly drops: List<Drop> }
  claim @drops.size <= @allowed
  claim every method { @allowed == old @allowed }

pub fn Pours.new(allowed: Size) -> Pours {
  claim result.allowed == allowed and result.drops.is_empty()

  Pours { allowed, drops: [] }
}

// A tray that already holds these drops.
pub fn Pours.of(allowed: Size, drops: [Drop]) -> Pours {
  require drops.size <= allowed
  claim result.allowed == allowed and result.drops == drops

  Pours { allowed, drops }
}

pub fn Pours.left(self) -> Size {
  claim result + @drops.size == @allowed

  @allowed - @drops.size
}

// Returns false if there are no drops left.
pub fn Pours.add(edit self, drop: Drop) -> Bool {
  claim result == (old @drops.size < @allowed) and @allowed == old @allowed
  claim @drops == if result { old @drops + [drop] } else { old @drops }

  if @left() == 0 { return false }
  @drops.push(drop)
  true
}

pub fn Pours.take_back(edit self) -> Drop? {
  // Just the latest drop comes back, and the others stay as they were.
  claim (result is none) == (old @drops).is_empty()
  claim old @drops == if result is some(drop) { @drops + [drop] } else { @drops }

  @drops.pop()
}

// Takes out the drop at this place, counting from 0. It's none if the place is empty.
pub fn Pours.take_out(edit self, place: Size) -> Drop? {
  claim result == (old @drops).get(place)

  // Putting it back in its place gives the drops that there were, so no other has gone or moved.
  claim old @drops
    == if result is some(drop) { @drops[..place] + [drop] + @drops[place..] } else { @drops }

  if place >= @drops.size { return none }
  @drops.remove(place)
}

// Moves the drops to `cleared`. If there are none, that keeps the ones that it had.
pub fn Pours.clear(edit self, edit cleared: List<Drop>) {
  claim @drops.is_empty()
  claim cleared == if (old @drops).is_empty() { old cleared } else { old @drops }

  if not @drops.is_empty() { cleared = replace(edit @drops, []) }
}

pub fn Pours.can_bring_back(self, cleared: [Drop]) -> Bool {
  @drops.is_empty() and 1 <= cleared.size <= @allowed
}

// Returns false unless the cups are fresh, and there are drops to bring back that fit.
pub fn Pours.bring_back(edit self, cleared: [Drop]) -> Bool {
  claim result == ((old @drops).is_empty() and 1 <= cleared.size <= @allowed)
  claim if result { @drops == cleared } else { @drops == old @drops }

  if not @can_bring_back(cleared) { return false }
  @drops = cleared
  true
}

spec fn cleared_and_brought_back(pours: Pours, earlier: List<Drop>) -> Pours {
  var after = pours, cleared = earlier
  after.clear(edit cleared)
  _ = after.bring_back(cleared)
  after
}

// Whatever was cleared earlier, someone who starts over can have exactly their drops back.
pub proof fn clearing_loses_nothing(pours: Pours, earlier: List<Drop>) {
  require not pours.drops.is_empty()
  claim cleared_and_brought_back(pours, earlier) == pours
}
