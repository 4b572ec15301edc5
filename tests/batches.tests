// Sends a single sensor's batches, and checks the readings that come out.

import oneway { Link, Receiver }
import ./support/fixtures { batches_of_four, sensor, temperatures }
import ./support/helpers { interval_of, receiver_of }

test "a reading is missing, then rough, then fine" {
  link = Link(batches_of_four)
  packets = link.encode(9, temperatures)
  var receiver = Receiver(link)
  expect receiver.readings(9) == [:missing, :missing, :missing, :missing]

  // There are 1,004 cells, and a row spans at most 7 of them.
  expect receiver.receive(packets.row) == 9
  expect receiver.readings(9)[0] is :rough(rough)
    and rough.has(81.3)
    and rough.high - rough.low < 1.05

  expect receiver.receive(packets.column) == 9
  expect receiver.readings(9)[0] is :fine(fine) and fine.has(81.3) and fine.high - fine.low < 0.15
  expect receiver.readings(8).all(reading => reading is :missing)
}

test "any float at all is reported truly" (value: F64) {
  link = Link(sensor)
  packets = link.encode(0, [value])
  arrivals: List<List<List<u8>>> = [[packets.row], [packets.column], [packets.row, packets.column]]
  for arrived in arrivals {
    reading = receiver_of(link, arrived).readings(0)[0]
    expect if value.is_nan() { reading is :not_a_number } else { interval_of(reading).has(value) }
  }
}
