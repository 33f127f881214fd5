import ./layouts
import ./pegboard { Hole }

// One peg in the fifth hole of the third row, and ten units of soda at mark 30.
const sample = "00000000001000000000" + "01" + "010a1e"

test "a code spells out its pegs and drops" {
  design = Design { board: layouts.left_peg, drops: [Drop { liquid: :soda, units: 10, mark: 30 }] }
  expect design.code() == sample and Design.from_code(sample) == design
}

test "any design comes back from its code" (holes: List<Hole>, drops: List<Drop>) {
  var board = copy layouts.sieve
  for hole in holes { board.toggle(hole) }

  design = Design { board, drops: drops[..min(drops.size, max_par)] }
  back = Design.from_code(design.code()) else panic("the code wasn't read")
  expect back.drops == design.drops
  expect pegboard.all_holes().all(hole => back.board.has_peg(hole) == board.has_peg(hole))
}

test "a code that's cut short or runs on is refused" {
  for size in 0..sample.size { expect Design.from_code(sample[..size]) is none }

  expect Design.from_code(sample + "010a1e") is none
}

test "a code that breaks a rule is refused" {
  bare = "00000000000000000000"
  expect Design.from_code(bare + "01010c43") is not none
  expect Design.from_code(bare + "01020c43") is none                 // There's no third liquid.
  expect Design.from_code(bare + "01010d43") is none                 // The drop is too large.
  expect Design.from_code(bare + "01010043") is none                 // The drop is empty.
  expect Design.from_code(bare + "01010c44") is none                 // The mark is off the ruler.
  expect Design.from_code(bare + "05" + "010c43".repeat(5)) is none  // There are too many drops.
  expect Design.from_code("0003" + bare[4..] + "00") is none         // Two pegs are side by side.
}
