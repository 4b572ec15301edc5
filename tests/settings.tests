// Which settings a link of either kind accepts, and what it makes of them.

import oneway {
  BadScanSetting, Channel, Link, ScanLink, ScanPart, ScanSettings, Settings, WrongBatchSize,
  WrongScanSize,
}
import ./support/fixtures { AnyBudget, batches_of_four, boiler, boilers, plant, plant_with, small }

test "bad settings are refused by name" {
  expect Link(Settings { ..small, high: each(0.0, -1.0, F64.nan(), F64.infinity()) }) fails :range
  expect Link(Settings { ..small, bit_budget: each(5, 65) }) fails :bit_budget
  expect Link(Settings { ..small, expected_loss: each(-0.1, 1.1, F64.nan()) }) fails :expected_loss
  expect Link(Settings { ..small, batch_size: each(0, 1 << 32) }) fails :batch_size
}

test "a sensor's budget is blamed first, and then its batch size, loss and range" {
  var settings = Settings { low: 0.0, high: 0.0, bit_budget: 5, expected_loss: 2.0, batch_size: 0 }
  expect Link(settings) fails :bit_budget
  settings.bit_budget = 16
  expect Link(settings) fails :batch_size
  settings.batch_size = 1
  expect Link(settings) fails :expected_loss
  settings.expected_loss = 0.01
  expect Link(settings) fails :range
}

test "a budget that has room for only one cell is refused" {
  expect Link(Settings { ..batches_of_four, bit_budget: each(4, 5) }) fails :bit_budget
}

test "a batch of the wrong size is refused" {
  expect Link(small).encode(0, [1.0, 2.0]) fails WrongBatchSize { expected: 3, found: 2 }
}

test "the plant is one part if that fits, and otherwise two" {
  expect ScanLink(ScanSettings { ..plant, packet_limit: each(33, 1400, Int.max_value()) }).parts()
    == [ScanPart { first_position: 0, names: plant.channels.map(c => c.name), packet_size: 33 }]

  expect ScanLink(plant).parts() == [
    ScanPart { first_position: 0, names: ["boiler", "pressure", "frequency"], packet_size: 32 },
    ScanPart { first_position: 3, names: ["flow"], packet_size: 30 },
  ]
}

test "10,000 channels make seven full parts and a short one" {
  parts = ScanLink(boilers(10_000, 1400)).parts()
  expect parts.map(part => part.names.size) == List.filled(7, 1372) + [396]
  expect parts.map(part => part.packet_size) == List.filled(7, 1400) + [424]
}

test "bad settings of the whole link are refused by name" {
  expect ScanLink(boilers(0, 1400)) fails :channel_count
  expect ScanLink(boilers(65_536, 1400)) fails :channel_count
  expect ScanLink(boilers(65_535, 1400)) succeeds
  for packet_limit in [31, 0, Int.min_value()] {
    expect ScanLink(ScanSettings { ..plant, packet_limit }) fails :packet_limit
  }

  for expected_loss in [1.5, -0.1, F64.nan()] {
    expect ScanLink(ScanSettings { ..plant, expected_loss }) fails :expected_loss
  }
}

test "names are compared exactly, and mustn't be empty or repeated" {
  channels = plant.channels + [Channel { ..boiler, name: "pressure" }]
  expect ScanLink(ScanSettings { ..plant, channels }) fails :name(4)
  expect ScanLink(plant_with(2, Channel { ..boiler, name: "" })) fails :name(2)
  expect ScanLink(plant_with(2, Channel {
    ..boiler,
    name: each("Boiler", "boiler ", " "),
  })) succeeds
}

test "a plant's count, limit and loss are blamed before a channel's name, budget and range" {
  var settings = ScanSettings { channels: [], expected_loss: 2.0, packet_limit: 31 }
  expect ScanLink(settings) fails :channel_count
  settings.channels.push(Channel { name: "", low: 0.0, high: 0.0, bit_budget: 5 })
  expect ScanLink(settings) fails :packet_limit
  settings.packet_limit = 32
  expect ScanLink(settings) fails :expected_loss
  settings.expected_loss = 0.01
  expect ScanLink(settings) fails :name(0)
  settings.channels[0].name = "boiler"
  expect ScanLink(settings) fails :bit_budget(0)
  settings.channels[0].bit_budget = 16
  expect ScanLink(settings) fails :range(0)
}

test "the first channel that's wrong is the one reported, whatever is wrong with it" {
  var settings = plant_with(3, Channel { ..plant.channels[3], name: "" })
  expect ScanLink(settings) fails :name(3)
  settings.channels[1].bit_budget = 5
  expect ScanLink(settings) fails :bit_budget(1)
  settings.channels[0].high = 0.0
  expect ScanLink(settings) fails :range(0)
}

test "a bad name is blamed before a later channel's budget or range" {
  var settings = plant_with(1, Channel { ..boiler, name: each("", "boiler") })
  settings.channels[2].bit_budget = each(5, 16)
  settings.channels[2].high = 0.0
  expect ScanLink(settings) fails :name(1)
}

test "a channel's range and budget are accepted just when a single sensor's are" (
  low: F64,
  high: F64,
  bit_budget: AnyBudget,
) {
  settings = plant_with(1, Channel { name: "new", low, high, bit_budget })
  _ = Link(Settings { low, high, bit_budget, expected_loss: 0.01, batch_size: 1 }) catch bad {
    expect ScanLink(settings) fails found
      and found == if bad == :range { BadScanSetting.range(1) } else { :bit_budget(1) }
    return
  }

  expect ScanLink(settings) succeeds
}

test "both kinds of link accept a tiny range whose cells are just large enough" {
  tiny = Settings { low: 0.0, high: 5e-304, bit_budget: 16, expected_loss: 0.0, batch_size: 1 }
  expect Link(tiny) succeeds
  channels: List<Channel> = [Channel { ..boiler, high: tiny.high }]
  expect ScanLink(ScanSettings { ..plant, channels, expected_loss: 0.0 }) succeeds
}

test "a scan with the wrong number of values is refused" {
  count = each(0, 3, 5)
  expect ScanLink(plant).encode(8, List.filled(count, 1.0)) fails WrongScanSize {
    expected: 4,
    found,
  } and found == count
}
