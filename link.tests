import codec

const small = Settings {
  low: 0.0,
  high: 44.0,
  bit_budget: 8,
  expected_loss: 0.007,
  batch_size: 3,
  stream: 7,
}

// A receiver can't ask a sender to upgrade, so these bytes mustn't change.
test "a batch, worked by hand" {
  link = Link(small)
  expect link.band_width() == 4 and link.packet_size() == 28

  // The rows are 2, 1 and 14, and the columns are 3, 0 and 14.
  packets = link.encode(5, [9.25, 0.5, 50.0])
  expect codec.hex(packets.row) == "010007000000b0c230d1050000000000000017061b6f120eceeaeb94"
  expect codec.hex(packets.column) == "010107000000b0c230d1050000000000000017061b6f030e00735fcd"
}

test "the two packets keep to the budget, and use all of an even one" {
  bit_budget = each(6..=64)
  packets = Link(Settings { ..small, bit_budget, batch_size: 8 }).encode(0, [1.0; 8])
  payload_size = packets.row.size + packets.column.size - 2 * 26
  expect payload_size == bit_budget - bit_budget % 2
}

test "bad settings are refused by name" {
  expect Link(Settings { ..small, high: each(0.0, -1.0, F64.nan(), F64.infinity()) }) fails :range
  expect Link(Settings { ..small, bit_budget: each(5, 65) }) fails :bit_budget
  expect Link(Settings { ..small, expected_loss: each(-0.1, 1.1, F64.nan()) }) fails :expected_loss
  expect Link(Settings { ..small, batch_size: each(0, 1 << 32) }) fails :batch_size
}

test "a batch of the wrong size is refused" {
  expect Link(small).encode(0, [1.0, 2.0]) fails WrongBatchSize { expected: 3, found: 2 }
}

test "the sign of a limit of zero makes no difference" {
  expect Link(Settings { ..small, low: -0.0 }).settings_checksum == Link(small).settings_checksum
}

// A receiver that took any of these for another would report the wrong values.
test "settings that differ in any one bit, or in their table, have different checksums" {
  base = Settings { ..small, low: -40.1, high: 125.3 }
  var variants = [base] + List.filled_by(32, bit => Settings { ..base, batch_size: 3 ^ (1 << bit) })
  for bit in 0..62 {
    variants.push(Settings { ..base, low: F64.from_bits(base.low.bits() ^ (u64(1) << bit)) })
    variants.push(Settings { ..base, high: F64.from_bits(base.high.bits() ^ (u64(1) << bit)) })
  }

  for bit_budget in 10..=64 by 2 {
    for expected_loss in [0.0001, 0.01, 0.3] {
      variants.push(Settings { ..base, bit_budget, expected_loss })
    }
  }

  expect Set.of(variants.map(settings => Link(settings).settings_checksum)).size == variants.size
}
