// How narrow an interval is, from one packet and from both.

import oneway { Interval, Link, Reading, Settings }
import ./support/fixtures { AnyBudget, Budget, Percent, batches_of_four, sensor }
import ./support/helpers { each_way, interval_of, receiver_of, size_of }

test "at every budget, intervals contain their values and are as narrow as promised" {
  bit_budget = each(6..=64)
  link = Link(Settings {
    low: -40.0,
    high: 125.0,
    bit_budget,
    expected_loss: each(0.0001, 0.01, 0.3),
    batch_size: 50,
  })

  values = List.filled_by(50, i => -40.0 + 165.0 * F64(i) / 49.0)
  packets = link.encode(0, values)
  fine = receiver_of(link, [packets.row, packets.column]).readings(0)

  width = link.band_width()
  cell_size = 165.0 / F64(width * ((1 << (bit_budget / 2)) - 3 - width / 2))
  for alone in [packets.row, packets.column] {
    for i, rough in receiver_of(link, [alone]).readings(0) {
      (outer, inner) = (interval_of(rough), interval_of(fine[i]))
      expect outer.low <= inner.low <= values[i] <= inner.high <= outer.high
      expect (inner.high - inner.low).is_near(cell_size, 1e-13)
      expect outer.high - outer.low <= F64((width * width + 1) / 2) * cell_size + 1e-13
    }
  }
}

test "a fine interval is narrower than a rough one, and a rough one is narrower than the range" {
  (low, high) = each((0.0, 150.0), (-273.15, -0.1), (1e308, 1.7e308), (0.0, 1e-290))
  expected_loss = each(0.0, 0.00001, 0.001, 0.01, 0.1, 0.4, 0.75, 1.0)
  values = List.filled_by(200, i => low + (high - low) / 199.0 * F64(i)).map(v => min(v, high))
  for bit_budget in [6, 7, 8, 10, 12, 16, 17, 24, 32, 48, 64] {
    link = Link(Settings { low, high, bit_budget, expected_loss, batch_size: values.size })
    ways = each_way(link, values)
    for i, fine in ways.both {
      rough_sizes = [size_of(ways.row[i]), size_of(ways.column[i])]
      sharpened = rough_sizes.count(size => size > 1.5 * size_of(fine))
      is_at_end = interval_of(fine).low == low or interval_of(fine).high == high
      expect size_of(fine) > 0.0 and rough_sizes.all(size => size < high - low)
      expect sharpened == 2 or (sharpened == 1 and is_at_end)
    }
  }
}

test "whatever settings are accepted, each packet narrows a reading" (
  bit_budget: AnyBudget,
  loss: Percent,
  place: Percent,
) {
  settings = Settings { ..sensor, bit_budget, expected_loss: F64(loss) / 100.0 }
  link = Link(settings) catch :bit_budget {
    expect not (6 <= bit_budget <= 64)
    return
  }

  ways = each_way(link, [1.5 * F64(place)])
  rough_sizes = [size_of(ways.row[0]), size_of(ways.column[0])]
  expect rough_sizes.all(size => size < 150.0)
  expect rough_sizes.any(size => size > 1.5 * size_of(ways.both[0]))
}

type Halvings = Int where 0 <= it <= 40

test "however little loss is expected, one packet leaves at most a quarter of the range" (
  bit_budget: Budget,
  halvings: Halvings,
  loss: Percent,
) {
  expected_loss = F64(loss) / 100.0 * 0.5.powi(halvings)
  values = List.filled_by(601, i => F64(i) / 4.0)
  link = Link(Settings { ..sensor, bit_budget, expected_loss, batch_size: values.size })
  ways = each_way(link, values)
  for i, value in values {
    for rough in [ways.row[i], ways.column[i]] {
      // The allowance is for the rounding of a cell's edges, and is far less than any cell.
      expect size_of(rough) <= 37.5 + 1e-13 and interval_of(rough).has(value)
    }
  }
}

test "at every budget, an expected loss of 1% or more gives a narrow band" {
  bit_budget = each(6..=64)
  for percent in 1..=100 {
    width = Link(Settings { ..batches_of_four, bit_budget, expected_loss: F64(percent) / 100.0 })
      .band_width()
    expect 2 <= width <= 4
  }
}

test "intervals still narrow when a cell is only 1e-14 of the range's larger end" {
  // There are 1,004 cells.
  low = each(1.0, -1.9, 1e15, 1e308)
  high = low + low.abs() * 1.01e-11
  values = List.filled_by(1002, i => low + (high - low) / 1004.0 * (F64(i) + 1.5))
  link = Link(Settings { ..sensor, low, high, batch_size: values.size })
  ways = each_way(link, values)
  for i, fine in ways.both {
    expect 0.0 < size_of(fine) < size_of(ways.row[i]) < high - low
    expect size_of(fine) < size_of(ways.column[i]) < high - low
  }
}

test "the second packet sharpens a reading even when most are expected to be lost" {
  (bit_budget, expected_loss) = each((6, 0.43), (8, 0.73), (16, 0.98), (16, 1.0))
  link = Link(Settings { ..sensor, bit_budget, expected_loss })
  ways = each_way(link, [81.3])
  expect size_of(ways.both[0]) < 0.6 * min(size_of(ways.row[0]), size_of(ways.column[0]))
}

fn ends_of(readings: [Reading]) -> Text {
  Interval { low, high } = interval_of(readings[0])
  "{low.to_fixed(4)} to {high.to_fixed(4)}"
}

test "when no loss is expected, one packet alone is still useful" {
  link = Link(Settings { ..sensor, expected_loss: 0.0 })
  ways = each_way(link, [100.0])
  expect ends_of(ways.row) == "75.3695 to 112.6884"
  expect ends_of(ways.column) == "87.5579 to 124.1452"
  expect ends_of(ways.both) == "99.9951 to 100.0024"
  expect link.band_width() == 101
}

test "with the smallest budget, one packet alone leaves exactly a quarter of the range" {
  link = Link(Settings { ..sensor, bit_budget: 6, expected_loss: each(0.001, 0.01) })
  ways = each_way(link, [81.3])
  expect ends_of(ways.row) == "75.0000 to 112.5000"
  expect ends_of(ways.column) == "56.2500 to 93.7500"
  expect ends_of(ways.both) == "75.0000 to 93.7500"
  expect link.band_width() == 2
}

test "with 8 bits and little loss expected, one packet alone is still useful" {
  link = Link(Settings { ..sensor, bit_budget: 8, expected_loss: 0.001 })
  ways = each_way(link, [81.3])
  expect ends_of(ways.row) == "68.1818 to 103.6364"
  expect ends_of(ways.column) == "60.0000 to 84.5455"
  expect ends_of(ways.both) == "79.0909 to 81.8182"
  expect link.band_width() == 5
}

test "with 10 bits and no loss expected, the band stops at the last width that keeps to a quarter" {
  expect Link(Settings { ..batches_of_four, bit_budget: 10, expected_loss: 0.0 }).band_width() == 12
}

// This is an exception that README.md lists.
test "when cells are smaller than the gaps between floats, a second packet may sharpen nothing" {
  link = Link(Settings { ..sensor, low: 1e15, high: 1e15 + 1.0 })
  ways = each_way(link, [1e15 + 0.5])
  expect interval_of(ways.row[0]) == interval_of(ways.both[0])
}
