fn shade_with(lemon: Size, soda: Size) -> Shade { Cup { lemon, soda }.shade() }

test shade_with {
  0, 0 => :purple
  1, 0 => :magenta
  3, 0 => :magenta
  4, 0 => :pink
  0, 1 => :blue
  0, 3 => :blue
  0, 4 => :green
  9, 9 => :purple
  9, 6 => :magenta
  5, 9 => :green
}

test "soda takes a pink cup back to purple, and then on to blue" {
  var cup = Cup {}
  cup.add(:lemon, 5)
  expect cup.shade() == :pink and cup.balance() == 5
  cup.add(:soda, 5)
  expect cup.shade() == :purple and cup.balance() == 0
  cup.add(:soda, 1)
  expect cup.shade() == :blue and cup.balance() == -1
}
