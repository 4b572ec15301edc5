import ./link { Link }
import ./settings { Settings }
import ./tests/support/fixtures { small }

test "the sign of a limit of zero makes no difference" {
  expect Link(Settings { ..small, low: -0.0 }).settings_checksum == Link(small).settings_checksum
}

// A receiver that took any of these for another would report the wrong values.
test "settings that differ in any one bit, or in their table, have different checksums" {
  base = Settings { ..small, low: -40.1, high: 125.3 }
  var variants = [base] + List.filled_by(32, bit => Settings { ..base, batch_size: 3 ^ (1 << bit) })
  for bit in 0..62 {
    variants.push(Settings { ..base, low: F64.from_bits(base.low.bits() ^ (u64(1) << bit)) })
    variants.push(Settings { ..base, high: F64.from_bits(base.high.bits() ^ (u64(1) << bit)) })
  }

  for bit_budget in 10..=64 by 2 {
    for expected_loss in [0.0001, 0.01, 0.3] {
      variants.push(Settings { ..base, bit_budget, expected_loss })
    }
  }

  expect Set.of(variants.map(settings => Link(settings).settings_checksum)).size == variants.size
}
