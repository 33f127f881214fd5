// Lays a drop's course out in the picture and in time. The rules have already decided where each
// piece goes, so nothing here can change the outcome.
import ./chemistry { Liquid }
import ./falling { Course, Place, cup_width }
import ./pegboard { Hole, Pegboard }
import ./pouring { Cups, Drop }
import ./splitting { Units }

// Heights in the picture, from the top down.
pub const release_y = 128.0
const first_row_y = 208.0
const row_spacing = 76.0
pub const funnel_top = 548.0
pub const funnel_bottom = 596.0
pub const splash_y = 664.0

// A piece has stopped moving sideways by the time that it's this far below a peg.
const swerve_depth = 36.0

// The funnels bring a piece at least this near to the middle of its cup.
const spout_radius = 14.0
const gravity = 2100.0

pub data Point { x: F64, y: F64 }

pub fn center_of(hole: Hole) -> Point {
  Point { x: F64(hole.x()), y: first_row_y + row_spacing * F64(hole.row) }
}

pub fn middle_of(place: Place) -> F64 { F64(place * cup_width + cup_width / 2) }

pub type Stop = peg(Hole) | cup(Place)

// One piece's journey from the dropper or a peg to whatever stops it next. It swerves out to
// `turn`, and falls straight from there. Times are in seconds since the drop was let go.
pub data Leg { units: Units, from: Point, turn: Point, to: Point, stop: Stop, starts: F64 }

pub fn Leg.ends(self) -> F64 { @starts + (2.0 * (@to.y - @from.y) / gravity).sqrt() }

// Where the piece is at this time, or none if it hasn't set off or has already arrived.
pub fn Leg.position(self, time: F64) -> Point? {
  if not (@starts <= time < @ends()) { return none }
  fallen = gravity * (time - @starts).powi(2) / 2.0
  y = @from.y + fallen
  swerve = min((fallen / (@turn.y - @from.y)).sqrt(), 1.0)
  slide = ((y - funnel_top) / (funnel_bottom - funnel_top)).clamp(0.0, 1.0)
  x = @from.x
    + (@turn.x - @from.x) * swerve * (2.0 - swerve)
    + (@to.x - @turn.x) * slide * slide * (3.0 - 2.0 * slide)
  Point { x, y }
}

// The curve that `position` follows, as an SVG path. It leaves off at the foot of the funnels.
pub fn Leg.path(self) -> Text {
  swerve = "M {@from.x} {@from.y} Q {@turn.x} {@from.y} {@turn.x} {@turn.y}"
  third = (funnel_bottom - funnel_top) / 3.0
  match @stop {
    :peg(_) => "{swerve} V {@to.y}"
    :cup(_) => "{swerve} V {funnel_top} C {@turn.x} {funnel_top + third}"
      + " {@to.x} {funnel_bottom - third} {@to.x} {funnel_bottom}"
  }
}

pub data Flight { liquid: Liquid, legs: List<Leg> }

pub fn Flight.new(board: Pegboard, drop: Drop) -> Flight {
  dropper = Point { x: F64(drop.x()), y: release_y }
  Flight { liquid: drop.liquid, legs: legs_of(drop.course(board), dropper, release_y, 0.0) }
}

pub fn Flight.seconds(self) -> F64 { @legs.map(leg => leg.ends()).max() else 0.0 }

// The cups with just the pieces that have landed by this time.
pub fn Flight.cups_at(self, before: Cups, time: F64) -> Cups {
  var cups = before
  for leg in @legs {
    if leg.stop is :cup(place) and leg.ends() <= time { cups[place].add(@liquid, leg.units) }
  }

  cups
}

// `obstacle_y` is the height of the peg, or the dropper, that the piece is leaving.
fn legs_of(course: Course, from: Point, obstacle_y: F64, starts: F64) -> List<Leg> {
  (stop, onward): (Stop, List<Course>) = match course.fate {
    :lands(place) => (:cup(place), [])
    :rolls_off(peg, rest) => (:peg(peg), [rest])
    :splits(peg, larger, smaller) => (:peg(peg), [larger, smaller])
  }

  units = course.piece.units
  turn = Point { x: F64(course.piece.x), y: obstacle_y + swerve_depth }
  leg = Leg { units, from, turn, to: arrival(stop, turn.x, units), stop, starts }
  var legs: List<Leg> = [leg]
  if stop is :peg(peg) {
    for next in onward {
      legs.append(legs_of(next, leg.to, center_of(peg).y, leg.ends()))
    }
  }

  legs
}

// Where a piece that's falling at `x` first touches the peg, or meets the juice.
fn arrival(stop: Stop, x: F64, units: Units) -> Point {
  match stop {
    :peg(peg) => {
      center = center_of(peg)
      rise = (F64(splitting.reach(units)).powi(2) - (x - center.x).powi(2)).sqrt()
      Point { x, y: center.y - rise }
    }
    :cup(place) => {
      middle = middle_of(place)
      Point { x: x.clamp(middle - spout_radius, middle + spout_radius), y: splash_y }
    }
  }
}
