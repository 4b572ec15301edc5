import codec
import ./tests/support/helpers { interval_of, receiver_of }
import ./tests/support/fixtures { batches_of_four, sensor, temperatures }

test "a reading is missing, then rough, then fine" {
  link = Link(batches_of_four)
  packets = link.encode(9, temperatures)
  var receiver = Receiver(link)
  expect receiver.readings(9) == [:missing, :missing, :missing, :missing]

  // There are 1,004 cells, and a row spans at most 7 of them.
  expect receiver.receive(packets.row) == 9
  expect receiver.readings(9)[0] is :rough(rough)
    and rough.has(81.3)
    and rough.high - rough.low < 1.05

  expect receiver.receive(packets.column) == 9
  expect receiver.readings(9)[0] is :fine(fine) and fine.has(81.3) and fine.high - fine.low < 0.15
  expect receiver.readings(8).all(reading => reading is :missing)
}

test "any float at all is reported truly" (value: F64) {
  link = Link(sensor)
  packets = link.encode(0, [value])
  arrivals: List<List<List<u8>>> = [[packets.row], [packets.column], [packets.row, packets.column]]
  for arrived in arrivals {
    reading = receiver_of(link, arrived).readings(0)[0]
    expect if value.is_nan() { reading is :not_a_number } else { interval_of(reading).has(value) }
  }
}

test "a budget that has room for only one cell is refused" {
  expect Link(Settings { ..batches_of_four, bit_budget: each(4, 5) }) fails :bit_budget
}

test "a link that always kept to a quarter has the width and the bytes that it had" {
  for (bit_budget, expected_loss, width) in [(8, 0.01, 3), (16, 0.000001, 37), (20, 0.0, 255)] {
    expect Link(Settings { ..batches_of_four, bit_budget, expected_loss }).band_width() == width
  }

  row = Link(Settings { ..batches_of_four, batch_size: 3 }).encode(0, [81.3, 81.9, 82.4]).row
  expect codec.hex(row) == "0100000000004a367458000000000000000067cb672b898a8aa29aaa35"
}

test "a packet from an older sender whose band is too wide is refused" {
  bytes =
    codec.from_hex("010000000000801a1cd70000000000000000200b6f7699717f310d") else panic("it's hex")
  var receiver = Receiver(Link(Settings { ..sensor, expected_loss: 0.0 }))
  expect receiver.receive(bytes) fails :other_settings
  expect receiver.readings(0) == [:missing]
}
