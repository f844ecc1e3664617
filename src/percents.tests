test "the bound is just over the gap, in percent of the number that's nearer to zero" {
  (low, high, exact) = each(
    (100.0, 107.0, 7.0),
    (-107.0, -100.0, 7.0),
    (-2.0, 4.0, 300.0),
    (-F64.max_value(), F64.max_value(), 200.0),
  )

  expect exact < upper_bound(low, high) < exact + 1e-11
}

test "zero leaves no room" {
  (low, high) = each((0.0, 5e-324), (-0.0, 1.0), (-1.0, 0.0))
  expect upper_bound(low, high) == F64.infinity()
}
