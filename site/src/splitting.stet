// How a peg divides a drop. Lengths are whole numbers of the picture's units, so the same drop
// always splits in the same way, on any device.

must only panic explicitly

pub const max_units = 12
pub const peg_radius = 12

pub type Units = Int where 1 <= it <= max_units

// A drop's area grows in step with its units.
pub table radius(units: Units) -> Int {
  1    => 8
  2    => 11
  3    => 14
  4    => 16
  5    => 18
  6    => 20
  7    => 21
  8    => 23
  9    => 24
  10   => 25
  11   => 27
  else => 28
}

// A drop hits a peg if its center would pass closer than this to the peg's center.
pub fn reach(units: Units) -> Int { peg_radius + radius(units) }

// How many units a peg cuts from a drop whose center is `offset` to one side of it. The share runs
// evenly from a half, for a square hit, down toward nothing at the edge of the drop's reach.
pub fn shaving(units: Units, offset: Int) -> Int {
  proved require 0 <= offset < reach(units)

  // A single unit never splits, and any larger drop does.
  claim (result == 0) == (units == 1)
  claim 0 <= result * 2 <= units

  // After a square hit, the pieces differ by one unit at most.
  claim if offset * 12 < reach(units) { units - result <= result + 1 }

  // A glancing hit takes one unit, or at most a sixth of the drop.
  claim if offset * 4 >= reach(units) * 3 { result == 1 or result * 6 <= units }

  if units == 1 { return 0 }
  overlap = reach(units) - offset
  nearest = (units * overlap + reach(units)) / (2 * reach(units))
  nearest.clamp(1, units / 2)
}

pub proof fn a_squarer_hit_never_shaves_less(units: Units, near: Int, far: Int) {
  require 0 <= near <= far < reach(units)
  claim shaving(units, near) >= shaving(units, far)
}
