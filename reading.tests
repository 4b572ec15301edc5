fn middle_of(low: F64, high: F64) -> F64 {
  Reading.rough(Interval { low, high }).estimate() else panic("a rough reading has an estimate")
}

test "an estimate is its interval's middle, even where the sum of the ends would overflow" {
  expect middle_of(9.0, 10.0) == 9.5
  expect middle_of(-4.0, 1.0) == -1.5
  expect middle_of(5e-324, 5e-324) == 5e-324
  expect middle_of(1e308, 1.5e308) == 1.25e308
  expect middle_of(-1.5e308, -1e308) == -1.25e308
  expect middle_of(-8e307, 8e307) == 0.0
}

// Rounding matters most where the ends are only a few floats apart.
test "an estimate is inside a very narrow interval" {
  start = each(0.0, 5e-324, F64.smallest_normal(), 0.1, 1.0, 1e15, 1e308, F64.max_value())
  sign = each(-1.0, 1.0)
  var low = sign * start
  for _ in 0..6 {
    var high = low
    for _ in 0..12 {
      expect low <= middle_of(low, high) <= high
      high = high.nextafter(F64.max_value())
    }

    low = low.nextafter(F64.min_value())
  }
}

test "an estimate is inside any interval whose size an F64 can hold" (a: F64, b: F64) {
  if (a - b).is_finite() {
    expect min(a, b) <= middle_of(min(a, b), max(a, b)) <= max(a, b)
  }
}
