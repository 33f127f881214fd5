const one_peg = Pegboard.from_picture([
  "...........",
  "....o......",
  "...........",
  "...........",
  "...........",
])

test "lemon and soda cancel cup by cup" {
  cups = cups_after(one_peg, [
    Drop { liquid: :lemon, units: 12, mark: 30 },
    Drop { liquid: :soda, units: 10, mark: 33 },
    Drop { liquid: :soda, units: 2, mark: last_mark },
  ])

  expect cups.map(cup => cup.balance()) == [0, 0, 5, -3, 0, 0, -2]
  expect cups[3] == Cup { lemon: 6, soda: 9 }
}

test "the order of the drops makes no difference" (drops: List<Drop>) {
  expect cups_after(one_peg, drops) == cups_after(one_peg, drops.reversed())
}

test "a drop that's taken back can be poured again" {
  drop = Drop { liquid: :soda, units: 5, mark: 20 }
  var pours = Pours(1)
  expect pours.add(drop)
  expect not pours.add(drop)
  expect pours.take_back() == drop
  expect pours.take_back() is none
  expect pours.left() == 1 and pours.add(drop)
}

test "taking out one of two equal drops goes by its place, and an empty place has none" {
  twin = Drop { liquid: :soda, units: 5, mark: 20 }
  between = Drop { ..twin, liquid: :lemon }
  var pours = Pours(4)
  for drop in [twin, between, twin] { expect pours.add(drop) }

  expect pours.take_out(3) is none and pours.left() == 1
  expect pours.take_out(2) == twin and pours.drops == [twin, between]
  expect pours.take_out(0) == twin and pours.drops == [between] and pours.left() == 3
}
