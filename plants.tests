// The plants that the tests of scans share.

import ./scan_link { Channel, ScanSettings }

pub const boiler = Channel { name: "boiler", low: 0.0, high: 150.0, bit_budget: 16 }

// With this limit, flow is in a part of its own.
pub const plant = ScanSettings {
  channels: [
    boiler,
    Channel { name: "pressure", low: 0.0, high: 10.0, bit_budget: 13 },
    Channel { name: "frequency", low: 49.5, high: 50.5, bit_budget: 24 },
    Channel { name: "flow", low: -20.0, high: 500.0, bit_budget: 20 },
  ],
  expected_loss: 0.01,
  packet_limit: 32,
}

pub const scan_7 = [81.3, 6.2, 50.02, 310.0]

pub fn plant_with(position: Size, channel: Channel) -> ScanSettings {
  var changed = copy plant
  changed.channels[position] = channel
  changed
}

pub fn boilers(count: Size, packet_limit: Int) -> ScanSettings {
  channels = List.filled_by(count, i => Channel { ..boiler, name: "boiler {i}" })
  ScanSettings { ..plant, channels, packet_limit }
}
