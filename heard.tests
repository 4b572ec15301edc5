import ./coder { small_coder }
import ./scale { Interval }

// These describe a value in cell 9, and one that was above the range.
fn described(side: Side) -> Description {
  Description { side, content_checksum: 99, indexes: if side == :row { [2, 14] } else { [3, 14] } }
}

test "a second description sharpens the readings, and a duplicate changes nothing" {
  coder = small_coder()
  (first, second, low, high) =
    each((Side.row, Side.column, 4.0, 11.0), (Side.column, Side.row, 6.0, 13.0))
  var known = Heard(coder, described(first))
  known.add(coder, described(first))
  expect known.readings(coder, 2) == [:rough(Interval { low, high }), :above(44.0)]

  for side in [second, first, second] {
    known.add(coder, described(side))
    expect known.readings(coder, 2) == [:fine(Interval { low: 9.0, high: 10.0 }), :above(44.0)]
  }
}

test "an index that no value has is refused" {
  expect Heard(small_coder(), Description { ..described(:row), indexes: [2, 12] }) fails :damaged
}

test "a description that disagrees with an earlier one is refused" {
  coder = small_coder()
  var known = Heard(coder, described(:row))
  wrong = each(
    Description { ..described(:row), indexes: [3, 14] },
    Description { ..described(:column), indexes: [9, 14] },
    Description { ..described(:column), indexes: [3, 13] },
    Description { ..described(:column), content_checksum: 98 },
  )

  expect known.add(coder, wrong) fails :conflict
  expect known == Heard(coder, described(:row))
}
