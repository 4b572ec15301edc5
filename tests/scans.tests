// Sends a plant's scans, and checks the readings that come out.

import oneway { Channel, ScanLink, ScanReceiver, ScanSettings, UnknownChannel }
import ./support/fixtures { boiler, boilers, plant, plant_with, scan_7 }
import ./support/helpers { scan_receiver_of }

const by_row: List<Text> = [
  "81.2749 to 82.3207",
  "5.9322 to 6.2288",
  "50.01968 to 50.02011",
  "309.1462 to 310.0393",
]

const by_column: List<Text> = [
  "80.3785 to 81.4243",
  "6.1864 to 6.4831",
  "50.01980 to 50.02023",
  "309.9117 to 310.8047",
]

const by_both: List<Text> = [
  "81.2749 to 81.4243",
  "6.1864 to 6.2288",
  "50.01998 to 50.02004",
  "309.9117 to 310.0393",
]

// The plant's readings of scan 7, with five decimals for the frequency and four for the others.
fn shown(receiver: ScanReceiver) -> List<Text> {
  readings = receiver.readings(7)
  List.filled_by(readings.size, i => {
    ends = readings[i].interval() else return "{readings[i]}"
    decimals = if i == 2 { 5 } else { 4 }
    "{ends.low.to_fixed(decimals)} to {ends.high.to_fixed(decimals)}"
  })
}

test "either packet of a part gives rough readings, and both give fine ones" {
  roomy = ScanSettings { ..plant, packet_limit: 1400 }
  packets = ScanLink(roomy).encode(7, scan_7)
  expect packets.map(bytes => bytes.size) == [33, 33]
  expect shown(scan_receiver_of(roomy, packets[..1])) == by_row
  expect shown(scan_receiver_of(roomy, packets[1..])) == by_column
  expect shown(scan_receiver_of(roomy, packets)) == by_both
  expect scan_receiver_of(roomy, packets).readings(8) == [:missing, :missing, :missing, :missing]
}

test "a packet affects only the channels of its own part" {
  packets = ScanLink(plant).encode(7, scan_7)
  var receiver = scan_receiver_of(plant, [packets[3]])
  expect shown(receiver) == ["missing", "missing", "missing", by_column[3]]
  expect receiver.receive(packets[0]) == 7
  expect shown(receiver) == by_row[..3] + by_column[3..]
}

test "all four packets make every reading fine, in any order and with duplicates" {
  var left = ScanLink(plant).encode(7, scan_7), receiver = scan_receiver_of(plant, [])
  while not left.is_empty() {
    bytes = left.remove(each(0..left.size))
    expect receiver.receive(bytes) == 7 and receiver.receive(bytes) == 7
  }

  expect shown(receiver) == by_both and receiver.readings(7).all(found => found is :fine(_))
}

test "one packet alone has its channels' marks" {
  packets = ScanLink(plant).encode(8, [151.0, F64.nan(), 49.0, 500.0])
  expect scan_receiver_of(plant, packets[..1]).readings(8)
    == [:above(150.0), :not_a_number, :below(49.5), :missing]
}

test "a burst leaves nothing missing unless it's longer than the number of parts" {
  settings = boilers(10_000, 1400)
  packets = ScanLink(settings).encode(0, List.filled_by(10_000, i => F64(i % 151)))
  for start in 0..=8 {
    survivors = packets[..start] + packets[start + 8..]
    expect scan_receiver_of(settings, survivors).readings(0).count(found => found is :rough(_))
      == 10_000
  }

  readings = scan_receiver_of(settings, packets[9..]).readings(0)
  expect readings[..1372].all(found => found is :missing)
  expect readings[1372..].all(found => found is :rough(_))
}

test "a reading can be asked for by its exact name" {
  packets = ScanLink(plant).encode(7, scan_7)
  receiver = scan_receiver_of(plant, packets[..each(0..=4)])
  expect plant.channels.map(channel => receiver.reading(7, channel.name)) == receiver.readings(7)
  expect receiver.reading(7, "Flow") fails UnknownChannel { name: "Flow" }
  expect receiver.reading(7, "") fails UnknownChannel { name: "" }
}

test "every packet of a second scan with one number is a conflict, even for a new part" {
  packets = ScanLink(plant).encode(7, scan_7)
  var receiver = scan_receiver_of(plant, packets[..1]), other = scan_7

  // 81.15 differs only in its row, and 81.8 only in its column.
  (position, value) = each((0, 20.0), (0, 81.15), (0, 81.8), (3, 310.1))
  other[position] = value
  for stray in ScanLink(plant).encode(7, other) { expect receiver.receive(stray) fails :conflict }
  expect shown(receiver) == by_row[..3] + ["missing"]

  for bytes in packets[1..] { expect receiver.receive(bytes) == 7 }
  expect shown(receiver) == by_both
}

test "settings that come to the same tables and parts work together" {
  packets = ScanLink(ScanSettings { ..plant, packet_limit: 1400 }).encode(7, scan_7)
  similar = plant_with(0, Channel { ..boiler, low: -0.0, bit_budget: 17 })
  for settings in [plant, ScanSettings { ..similar, expected_loss: 0.008 }] {
    expect shown(scan_receiver_of(ScanSettings { ..settings, packet_limit: 33 }, packets))
      == by_both
  }
}
