import ./scale { Interval }

// It has 13 rows and 44 cells, each of size 1.
pub fn small_coder() -> Coder {
  Coder.of(0.0, 44.0, 4, Band.new(13, 4)) else panic("the range is valid")
}

test "one value, worked by hand" {
  coder = small_coder()
  expect coder.encode(9.25) == Place { row: 2, column: 3 }
  expect coder.decode_alone(:row, 2) == :rough(Interval { low: 4.0, high: 11.0 })
  expect coder.decode_alone(:column, 3) == :rough(Interval { low: 6.0, high: 13.0 })
  expect coder.decode_pair(2, 3) == :fine(Interval { low: 9.0, high: 10.0 })
  expect coder.decode_pair(2, 3).estimate() == 9.5
}

test "either description says that a value had no cell" {
  coder = small_coder()
  (value, index, reading) = each(
    (-0.001, u32(13), Reading.below(0.0)),
    (-F64.infinity(), u32(13), Reading.below(0.0)),
    (44.001, u32(14), Reading.above(44.0)),
    (F64.nan(), u32(15), Reading.not_a_number),
  )

  expect coder.encode(value) == Place { row: index, column: index }
  expect coder.decode_alone(each(Side.all), index) == reading
  expect coder.decode_pair(index, index) == reading
  expect reading.estimate() is none
}

test "a value that was out of range has an interval with an infinite end" {
  expect Reading.below(0.0).interval() == Interval { low: -F64.infinity(), high: 0.0 }
  expect Reading.above(44.0).interval() == Interval { low: 44.0, high: F64.infinity() }
  expect Reading.not_a_number.interval() is none and Reading.missing.interval() is none
}

test "indexes that no value has are told apart" {
  coder = small_coder()
  expect not coder.is_index(:row, 12) and coder.is_index(:column, 12)
  expect not coder.is_index(:column, 16)
  expect not coder.is_pair(2, 5) and not coder.is_pair(0, 0) and not coder.is_pair(13, 14)
}
