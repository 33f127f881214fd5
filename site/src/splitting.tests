test shaving {
  12, 0  => 6
  12, 10 => 5
  12, 20 => 3
  12, 30 => 2
  12, 39 => 1
  7, 0   => 3
  7, 10  => 2
  7, 30  => 1
  2, 0   => 1
  2, 22  => 1
  1, 0   => 0
  1, 19  => 0
}

test "a drop's area is in step with its units" {
  for units in 1..=max_units {
    expect F64(radius(units)) == (8.0 * F64(units).sqrt()).round()
  }
}
