// Times the setup of 10,000 channels, and runs the largest scans through the built package.

import crc
import oneway { Channel, ScanLink, ScanReceiver, ScanSettings }

// Each channel has a range of its own, which has its position in it.
fn channels_of(count: Size, budget_of: fn(Int) -> Int) -> List<Channel> {
  List.filled_by(count, i => Channel {
    name: "plant/hall/sensor {i}",
    low: F64(i) - 0.3,
    high: F64(i) + 0.6,
    bit_budget: budget_of(i),
  })
}

// The search for a band takes longest when no loss is expected.
fn time_setup(channels: [Channel]) {
  start = Clock.monotonic()
  link = ScanLink(ScanSettings { channels, expected_loss: 0.0, packet_limit: 1400 })
  taken = Clock.monotonic() - start
  Console.print("{channels.size} channels in {link.parts().size} parts were set up in {taken}")
  if taken >= 2s { panic("the setup is too slow") }
}

fn largest_scan(packet_limit: Int, packet_count: Size) {
  channels = channels_of(65_535, _ => 64)
  link = ScanLink(ScanSettings { channels, expected_loss: 0.0, packet_limit })
  packets = link.encode(u64.max_value(), List.filled_by(channels.size, i => F64(i)))
  if packets.size != packet_count { panic("the scan has the wrong number of packets") }

  var receiver = ScanReceiver(link)
  for bytes in reverse packets { _ = receiver.receive(bytes) }
  readings = receiver.readings(u64.max_value())
  for i, channel in channels {
    reading = receiver.reading(u64.max_value(), channel.name)
    if reading != readings[i] { panic("a name gave another channel's reading") }
    if not (reading is :fine(interval) and interval.has(F64(i))) { panic("a reading is wrong") }
  }
}

// If each scan took room for all 65,535 of its parts, these would need hundreds of gigabytes.
fn many_barely_heard_scans() {
  channels = channels_of(65_535, _ => 64)
  link = ScanLink(ScanSettings { channels, expected_loss: 0.01, packet_limit: 32 })
  var bytes = copy link.encode(0, channels.map(channel => channel.low))[0]
  var receiver = ScanReceiver(link)
  for scan in 0..u64(100_000) {
    // Giving one packet a new number is far quicker than encoding each scan.
    bytes.store_le64(10, scan)
    bytes.store_le32(28, crc.crc32c(0, bytes[..28]))
    _ = receiver.receive(bytes)
    if receiver.reading(scan, channels[0].name) is not :rough(_) { panic("a scan was lost") }
  }
}

fn main() {
  time_setup(channels_of(10_000, _ => 32))
  time_setup(channels_of(10_000, i => 6 + i % 59))
  largest_scan(32, packet_count: 131_070)
  largest_scan(Int.max_value(), packet_count: 2)
  many_barely_heard_scans()
}
