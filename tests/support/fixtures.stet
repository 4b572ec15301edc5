// The settings and values that tests share. It isn't a .tests file, since ends.stet imports it.

import oneway { Channel, ScanSettings, Settings }

pub const sensor = Settings {
  low: 0.0,
  high: 150.0,
  bit_budget: 16,
  expected_loss: 0.01,
  batch_size: 1,
}

pub const batches_of_four = Settings { ..sensor, batch_size: 4 }
pub const temperatures = [81.3, 0.0, 150.0, 42.42]

// It has 44 cells, each of size 1, so its packets can be worked out by hand.
pub const small = Settings {
  low: 0.0,
  high: 44.0,
  bit_budget: 8,
  expected_loss: 0.007,
  batch_size: 3,
  stream: 7,
}

// It has the sensor's range and budget.
pub const boiler = Channel { name: "boiler", low: 0.0, high: 150.0, bit_budget: 16 }

// With this limit, flow is in a part of its own.
pub const plant = ScanSettings {
  channels: [
    boiler,
    Channel { name: "pressure", low: 0.0, high: 10.0, bit_budget: 13 },
    Channel { name: "frequency", low: 49.5, high: 50.5, bit_budget: 24 },
    Channel { name: "flow", low: -20.0, high: 500.0, bit_budget: 20 },
  ],
  expected_loss: 0.01,
  packet_limit: 32,
}

pub const scan_7 = [81.3, 6.2, 50.02, 310.0]

pub fn plant_with(position: Size, channel: Channel) -> ScanSettings {
  var changed = copy plant
  changed.channels[position] = channel
  changed
}

pub fn boilers(count: Size, packet_limit: Int) -> ScanSettings {
  channels = List.filled_by(count, i => Channel { ..boiler, name: "boiler {i}" })
  ScanSettings { ..plant, channels, packet_limit }
}

pub fn named(names: [Str]) -> ScanSettings {
  ScanSettings { ..plant, channels: names.map(name => Channel { ..boiler, name }) }
}

// Ordinary ranges and extreme ones.
pub const ranges = [
  (0.0, 150.0),
  (-273.15, -0.1),
  (1e308, 1.7e308),
  (0.0, 1e-290),
  (1e15, 1e15 + 1.0),
]

// These are for a test's generated parameters.
pub type Budget = Int where 6 <= it <= 64
pub type AnyBudget = Int where -1 <= it <= 66
pub type Percent = Int where 0 <= it <= 100
