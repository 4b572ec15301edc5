import codec
import ./link { Link, Settings }
import ./tests/support/fixtures { AnyBudget, boiler, boilers, plant, plant_with, scan_7 }

test "the plant is one part if that fits, and otherwise two" {
  expect ScanLink(ScanSettings { ..plant, packet_limit: each(33, 1400, Int.max_value()) }).parts()
    == [ScanPart { first_position: 0, names: plant.channels.map(c => c.name), packet_size: 33 }]

  expect ScanLink(plant).parts() == [
    ScanPart { first_position: 0, names: ["boiler", "pressure", "frequency"], packet_size: 32 },
    ScanPart { first_position: 3, names: ["flow"], packet_size: 30 },
  ]
}

test "10,000 channels make seven full parts and a short one" {
  parts = ScanLink(boilers(10_000, 1400)).parts()
  expect parts.map(part => part.names.size) == List.filled(7, 1372) + [396]
  expect parts.map(part => part.packet_size) == List.filled(7, 1400) + [424]
}

test "bad settings of the whole link are refused by name" {
  expect ScanLink(boilers(0, 1400)) fails :channel_count
  expect ScanLink(boilers(65_536, 1400)) fails :channel_count
  expect ScanLink(boilers(65_535, 1400)) succeeds
  for packet_limit in [31, 0, Int.min_value()] {
    expect ScanLink(ScanSettings { ..plant, packet_limit }) fails :packet_limit
  }

  for expected_loss in [1.5, -0.1, F64.nan()] {
    expect ScanLink(ScanSettings { ..plant, expected_loss }) fails :expected_loss
  }
}

test "names are compared exactly, and mustn't be empty or repeated" {
  channels = plant.channels + [Channel { ..boiler, name: "pressure" }]
  expect ScanLink(ScanSettings { ..plant, channels }) fails :name(4)
  expect ScanLink(plant_with(2, Channel { ..boiler, name: "" })) fails :name(2)
  expect ScanLink(plant_with(2, Channel {
    ..boiler,
    name: each("Boiler", "boiler ", " "),
  })) succeeds
}

test "the first channel that's wrong is the one reported, whatever is wrong with it" {
  var settings = plant_with(3, Channel { ..plant.channels[3], name: "" })
  expect ScanLink(settings) fails :name(3)
  settings.channels[1].bit_budget = 5
  expect ScanLink(settings) fails :bit_budget(1)
  settings.channels[0].high = 0.0
  expect ScanLink(settings) fails :range(0)
}

test "a channel's range and budget are accepted just when a single sensor's are" (
  low: F64,
  high: F64,
  bit_budget: AnyBudget,
) {
  settings = plant_with(1, Channel { name: "new", low, high, bit_budget })
  _ = Link(Settings { low, high, bit_budget, expected_loss: 0.01, batch_size: 1 }) catch bad {
    expect ScanLink(settings) fails found
      and found == if bad == :range { BadScanSetting.range(1) } else { :bit_budget(1) }
    return
  }

  expect ScanLink(settings) succeeds
}

test "both kinds of link accept a tiny range whose cells are just large enough" {
  tiny = Settings { low: 0.0, high: 5e-304, bit_budget: 16, expected_loss: 0.0, batch_size: 1 }
  expect Link(tiny) succeeds
  channels: List<Channel> = [Channel { ..boiler, high: tiny.high }]
  expect ScanLink(ScanSettings { ..plant, channels, expected_loss: 0.0 }) succeeds
}

// These bytes were worked out apart from this package. A receiver can't ask a sender to upgrade, so
// they mustn't change.
test "a scan is every part's row, and then every part's column" {
  // The rows are 137, 36, 2127 and 646, and the columns are 136, 38, 2128 and 648.
  packets = ScanLink(plant).encode(7, scan_7)
  expect packets.map(bytes => bytes.size) == [32, 30, 32, 30]
  expect packets.map(bytes => codec.hex(bytes)) == [
    "020000000000e449dcec0700000000000000f81aa4e6000089e4130297e82254",
    "020000000000e449dcec0700000000000000f81aa4e6010086024583250b",
    "020100000000e449dcec0700000000000000f81aa4e60000882614025dbc19ae",
    "020100000000e449dcec0700000000000000f81aa4e60100880252dacad1",
  ]
}

test "a scan of 10,000 channels is 16 packets and 20,448 bytes" {
  packets = ScanLink(boilers(10_000, 1400)).encode(0, List.filled(10_000, 81.3))
  expect packets.size == 16 and packets.sum(bytes => bytes.size) == 20_448
}

test "a scan with the wrong number of values is refused" {
  count = each(0, 3, 5)
  expect ScanLink(plant).encode(8, List.filled(count, 1.0)) fails WrongScanSize {
    expected: 4,
    found,
  } and found == count
}
