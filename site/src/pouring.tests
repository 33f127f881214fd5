const one_peg = Pegboard.from_picture([
  "...........",
  "....o......",
  "...........",
  "...........",
  "...........",
])

test "lemon and soda cancel cup by cup" {
  cups = cups_after(one_peg, [
    Drop { liquid: :lemon, units: 12, mark: 30 },
    Drop { liquid: :soda, units: 10, mark: 33 },
    Drop { liquid: :soda, units: 2, mark: last_mark },
  ])

  expect cups.map(cup => cup.balance()) == [0, 0, 5, -3, 0, 0, -2]
  expect cups[3] == Cup { lemon: 6, soda: 9 }
}

test "the order of the drops makes no difference" (drops: List<Drop>) {
  expect cups_after(one_peg, drops) == cups_after(one_peg, drops.reversed())
}

test "a drop that's taken back can be poured again" {
  drop = Drop { liquid: :soda, units: 5, mark: 20 }
  var pours = Pours(1)
  expect pours.add(drop)
  expect not pours.add(drop)
  expect pours.take_back() == drop
  expect pours.take_back() is none
  expect pours.left() == 1 and pours.add(drop)
}
