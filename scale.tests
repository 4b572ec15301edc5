fn Scale.cell_interval(self, cell: Cell) -> Interval {
  @interval_of(Span { first: cell, last: cell })
}

test "four cells, worked by hand" {
  scale = Scale.of(-10.0, 10.0, 4) else panic("the range is valid")
  expect [-10.0, -5.1, -5.0, -0.1, 4.9, 10.0].map(value => scale.cell_of(value))
    == [0, 0, 1, 1, 2, 3]
  expect scale.cell_interval(0) == Interval { low: -10.0, high: -5.0 }
  expect scale.interval_of(Span { first: 1, last: 3 }) == Interval { low: -5.0, high: 10.0 }
}

test "a range that can't be divided is refused" {
  expect Scale.of(1.0, 1.0, 4) is none
  expect Scale.of(2.0, 1.0, 4) is none
  expect Scale.of(F64.nan(), 1.0, 4) is none
  expect Scale.of(0.0, F64.infinity(), 4) is none
  expect Scale.of(F64.min_value(), F64.max_value(), 4) is none
  expect Scale.of(0.0, F64.smallest_normal(), 4) is none
}

test "a value on an edge, or just beside it, is inside its cell" {
  // The last two ranges have fewer floats than some of these scales have cells.
  (low, high) = each(
    (0.1, 0.7),
    (-273.15, 1e6),
    (-8e307, 8e307),
    (0.0, 1e-290),
    (1e15, 1e15 + 1.0),
    (1.0, 1.0 + F64.epsilon()),
  )
  cells = each(1, 7, 1001, 255 << 32)
  scale = Scale.of(low, high, cells) else panic("the range is valid")
  for part in 0..=200 {
    edge = scale.edge(cells * part / 200)
    for value in [edge.nextafter(low), edge, edge.nextafter(high)] {
      expect scale.cell_interval(scale.cell_of(value)).has(value)
    }
  }
}
