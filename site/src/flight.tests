import ./chemistry { Cup }
import ./layouts

const fresh = [Cup {}; 7]

test "a square hit has a leg down to the top of the peg, and then one to each cup" {
  flight = Flight(layouts.left_peg, Drop { liquid: :lemon, units: 12, mark: 30 })
  expect flight.legs.map(leg => leg.path()) == [
    "M 300 128 Q 300 128 300 164 V 320",
    "M 300 320 Q 364 320 364 396 V 548 C 364 564 364 580 364 596",
    "M 300 320 Q 236 320 236 396 V 548 C 236 564 236 580 236 596",
  ]
}

test "a drop between two cups slides into the one that it's counted in" {
  flight = Flight(Pegboard(), Drop { liquid: :soda, units: 3, mark: 60 })
  expect flight.legs.map(leg => leg.to.x) == [564.0]
  expect flight.legs[0].position(flight.seconds() - 0.001)?.x == 564.0
  expect flight.cups_at(fresh, flight.seconds())[5].soda == 3
}

test "at every moment, each unit is either in the air or in a cup" (drop: Drop) {
  flight = Flight(layouts.sieve, drop)
  for frame in 0..=150 {
    time = F64(frame) / 60.0
    in_air = flight.legs.filter(leg => leg.position(time) is not none).sum(leg => Int(leg.units))
    expect in_air + flight.cups_at(fresh, time).sum(cup => cup.units_of(drop.liquid)) == drop.units
  }
}

test "a flight ends with the cups that the rules give" (drop: Drop, holes: List<Hole>) {
  var board = copy layouts.pyramid
  for hole in holes { board.toggle(hole) }

  flight = Flight(board, drop)
  expect flight.cups_at(fresh, 0.0) == fresh
  expect flight.cups_at(fresh, flight.seconds()) == pouring.cups_after(board, [drop])
}

test "each piece moves smoothly downward, from the start of its leg to the end" (drop: Drop) {
  for leg in Flight(layouts.sieve, drop).legs {
    expect leg.from.y < leg.turn.y <= leg.to.y
    expect leg.position(leg.starts) == leg.from
    expect leg.position(leg.ends() - 0.0001) is some(last)
      and (last.x - leg.to.x).hypot(last.y - leg.to.y) < 1.0
  }
}
