// The bytes that a sender writes. A receiver can't ask a sender to upgrade, so they mustn't change.
// test/compatible.stet pins many more links, by their fingerprints.

import codec
import oneway { Link, Receiver, ScanLink, Settings, UnknownChannel }
import ./support/fixtures { batches_of_four, boilers, named, plant, scan_7, sensor, small }
import ./support/helpers { scan_receiver_of }

test "a batch, worked by hand" {
  link = Link(small)
  expect link.band_width() == 4 and link.packet_size() == 28

  // The rows are 2, 1 and 14, and the columns are 3, 0 and 14.
  packets = link.encode(5, [9.25, 0.5, 50.0])
  expect codec.hex(packets.row) == "010007000000b0c230d1050000000000000017061b6f120eceeaeb94"
  expect codec.hex(packets.column) == "010107000000b0c230d1050000000000000017061b6f030e00735fcd"
}

test "the two packets keep to the budget, and use all of an even one" {
  bit_budget = each(6..=64)
  packets = Link(Settings { ..small, bit_budget, batch_size: 8 }).encode(0, [1.0; 8])
  payload_size = packets.row.size + packets.column.size - 2 * 26
  expect payload_size == bit_budget - bit_budget % 2
}

test "the largest batch's packets have these sizes" {
  largest = Settings { ..sensor, batch_size: 4_294_967_295 }
  expect Link(Settings { ..largest, bit_budget: 64 }).packet_size() == 17_179_869_206
  expect Link(Settings { ..largest, bit_budget: 6 }).packet_size() == 1_610_612_762
}

test "links that the limit of a quarter doesn't narrow have these widths and bytes" {
  for (bit_budget, expected_loss, width) in [(8, 0.01, 3), (16, 0.000001, 37), (20, 0.0, 255)] {
    expect Link(Settings { ..batches_of_four, bit_budget, expected_loss }).band_width() == width
  }

  row = Link(Settings { ..batches_of_four, batch_size: 3 }).encode(0, [81.3, 81.9, 82.4]).row
  expect codec.hex(row) == "0100000000004a367458000000000000000067cb672b898a8aa29aaa35"
}

// Its sender's band is 253 wide. See "Links whose ends must upgrade together" in README.md.
test "a packet is refused if its sender's band doesn't keep to a quarter" {
  bytes =
    codec.from_hex("010000000000801a1cd70000000000000000200b6f7699717f310d") else panic("it's hex")
  var receiver = Receiver(Link(Settings { ..sensor, expected_loss: 0.0 }))
  expect receiver.receive(bytes) fails :other_settings
  expect receiver.readings(0) == [:missing]
}

// These bytes were worked out apart from this package.
test "a scan is every part's row, and then every part's column" {
  // The rows are 137, 36, 2127 and 646, and the columns are 136, 38, 2128 and 648.
  packets = ScanLink(plant).encode(7, scan_7)
  expect packets.map(bytes => bytes.size) == [32, 30, 32, 30]
  expect packets.map(bytes => codec.hex(bytes)) == [
    "020000000000e449dcec0700000000000000f81aa4e6000089e4130297e82254",
    "020000000000e449dcec0700000000000000f81aa4e6010086024583250b",
    "020100000000e449dcec0700000000000000f81aa4e60000882614025dbc19ae",
    "020100000000e449dcec0700000000000000f81aa4e60100880252dacad1",
  ]
}

test "a scan of 10,000 channels is 16 packets and 20,448 bytes" {
  packets = ScanLink(boilers(10_000, 1400)).encode(0, List.filled(10_000, 81.3))
  expect packets.size == 16 and packets.sum(bytes => bytes.size) == 20_448
}

test "a name is its bytes in UTF-8, so two ways to write an accent are two names" {
  (composed, decomposed) = ("d\u{e9}bit", "de\u{301}bit")
  packets = ScanLink(named([composed])).encode(7, [20.0])
  expect packets.map(bytes => codec.hex(bytes)) == [
    "020000000000db47964007000000000000008ef2ce5c00002194f74333",
    "020100000000db47964007000000000000008ef2ce5c000022eec65c9a",
  ]

  receiver = scan_receiver_of(named([composed]), packets)
  expect receiver.reading(7, composed).text(2) == "19.87 to 20.02"
  expect receiver.reading(7, decomposed) fails UnknownChannel { name } and name == decomposed

  var other = scan_receiver_of(named([decomposed]), [])
  expect other.receive(packets[0]) fails :other_settings
}
