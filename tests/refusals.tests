// Which packets a receiver of either kind refuses as damaged, or as meant for another receiver.

import crc
import oneway { Channel, Link, Receiver, ScanLink, ScanSettings, Settings, stream_of }
import ./support/ends { Side }
import ./support/fixtures {
  batches_of_four, boiler, boilers, named, plant, plant_with, scan_7, sensor, temperatures,
}
import ./support/helpers { flipped, packet_on, receiver_of, scan_receiver_of }

test "a packet for another receiver is refused" {
  var receiver = Receiver(Link(batches_of_four))
  stray = Link(Settings { ..batches_of_four, stream: 3 }).encode(0, temperatures).row
  expect receiver.receive(stray) fails :other_stream(3)
  expect stream_of(stray) == 3

  other = each(
    Settings { ..batches_of_four, low: 1.0 },
    Settings { ..batches_of_four, high: 151.0 },
    Settings { ..batches_of_four, bit_budget: 18 },
    Settings { ..batches_of_four, expected_loss: 0.3 },
    Settings { ..batches_of_four, batch_size: 3 },
  )

  expect receiver.receive(
    Link(other).encode(0, temperatures[..other.batch_size]).row
  ) fails :other_settings
  expect receiver.readings(0).all(reading => reading is :missing)
}

test "a packet is refused if its range differs, even if only in a sign" {
  limits = [-150.0, -40.0, -0.25, 0.0, 0.25, 40.0, 150.0]
  var links = List<Link>()
  for i, high in limits {
    for low in limits[..i] { links.push(Link(Settings { ..batches_of_four, low, high })) }
  }

  for i, sender in links {
    stray = sender.encode(0, temperatures).row
    for other in links[..i] {
      var receiver = Receiver(other)
      expect receiver.receive(stray) fails :other_settings
    }
  }
}

test "ends whose settings differ work together if they come to the same table" {
  packets = Link(Settings { ..batches_of_four, bit_budget: 17, expected_loss: 0.008 })
    .encode(0, temperatures)
  receiver = receiver_of(Link(batches_of_four), [packets.row, packets.column])
  expect receiver.readings(0)[0] is :fine(fine) and fine.has(81.3)
}

test "a stream that differs in any one bit is another stream" {
  ours = each(u32(0), 0x1234_5678, u32.max_value())
  var receiver = Receiver(Link(Settings { ..batches_of_four, stream: ours }))
  for bit in 0..32 {
    theirs = ours ^ (u32(1) << bit)
    stray = Link(Settings { ..batches_of_four, stream: theirs }).encode(0, temperatures).row
    expect stream_of(stray) == theirs
    expect receiver.receive(stray) fails :other_stream(found) and found == theirs
  }

  expect receiver.receive(
    Link(Settings { ..batches_of_four, stream: ours }).encode(0, temperatures).row
  ) == 0
}

test "a damaged packet isn't taken for some other stream's" {
  var bytes = Link(batches_of_four).encode(0, temperatures).row
  bytes[each(0..bytes.size)] ^= 1
  expect stream_of(bytes) fails :damaged
}

test "a payload of the wrong size is refused, even with a good checksum" {
  link = Link(batches_of_four)
  var forged = copy link.encode(0, temperatures).row[..22]
  forged.grow_by(each(0, 3, 5), 0)
  forged.put_le32(crc.crc32c(0, forged))
  var receiver = Receiver(link)
  expect receiver.receive(forged) fails :damaged
}

test "every packet is refused if its sender's list differs anywhere" {
  (sender, ours) = each(
    (ScanSettings { ..plant, packet_limit: 1400 }, plant),
    (boilers(7, 33), boilers(7, 32)),
    (boilers(4, 32), boilers(5, 32)),
    (named(["boiler A", "boiler B"]), named(["boiler B", "boiler A"])),
    (named(["ab", "c"]), named(["a", "bc"])),
    (plant, plant_with(3, Channel { ..plant.channels[3], high: 600.0 })),
    (plant, plant_with(3, Channel { ..plant.channels[3], low: 20.0 })),
    (plant, plant_with(3, Channel { ..plant.channels[3], name: "Flow" })),
    (plant, plant_with(3, Channel { ..plant.channels[3], bit_budget: 22 })),
    (plant, ScanSettings { ..plant, expected_loss: 0.3 }),
    // A single sensor's checksum can't tell these two ranges apart.
    (
      plant_with(0, Channel { ..boiler, low: -1000.0, high: 0.0 }),
      plant_with(0, Channel { ..boiler, low: 71.0, high: 5000.0 }),
    ),
  )

  var receiver = scan_receiver_of(ours, [])
  for stray in ScanLink(sender).encode(7, sender.channels.map(channel => channel.low)) {
    expect receiver.receive(stray) fails :other_settings
  }

  expect receiver.readings(7).all(found => found is :missing)
}

test "each kind of receiver refuses the other's packets, and both kinds have a stream" {
  single = Link(Settings { ..sensor, stream: 5 })
  settings = ScanSettings { ..plant, channels: [boiler], stream: 5 }
  var of_batches = Receiver(single), of_scans = scan_receiver_of(settings, [])
  for bytes in ScanLink(settings).encode(7, [81.3]) {
    expect of_batches.receive(bytes) fails :unknown_version(2)
    expect stream_of(bytes) == 5
  }

  sent = single.encode(7, [81.3])
  for bytes in [sent.row, sent.column] {
    expect of_scans.receive(bytes) fails :other_settings
    expect stream_of(bytes) == 5
  }

  expect of_batches.readings(7) == [:missing] and of_scans.readings(7) == [:missing]
}

test "a batch with several faults is refused for its damage, stream, settings and then lateness" {
  var receiver = Receiver(Link(sensor))
  receiver.forget_before(8)
  side = each(Side.all)
  senders = [
    Settings { ..sensor, high: 151.0, stream: 3 },
    Settings { ..sensor, high: 151.0 },
    sensor,
  ]
  sent = senders.map(settings => packet_on(side, Link(settings).encode(7, [20.0])))
  expect receiver.receive(flipped(sent[0], 8 * sent[0].size - each(1..=8))) fails :damaged
  expect receiver.receive(sent[0]) fails :other_stream(3)
  expect receiver.receive(sent[1]) fails :other_settings
  expect receiver.receive(sent[2]) fails :too_late(7)
}

test "a scan with several faults is refused for its damage, stream, settings and then lateness" {
  var receiver = scan_receiver_of(plant, [])
  receiver.forget_before(8)
  which = each(0..4)
  hotter = plant_with(0, Channel { ..boiler, high: 151.0 })
  senders = [ScanSettings { ..hotter, stream: 3 }, hotter, plant]
  sent = senders.map(settings => ScanLink(settings).encode(7, scan_7)[which])
  expect receiver.receive(flipped(sent[0], 8 * sent[0].size - each(1..=8))) fails :damaged
  expect receiver.receive(sent[0]) fails :other_stream(3)
  expect receiver.receive(sent[1]) fails :other_settings
  expect receiver.receive(sent[2]) fails :too_late(7)
}

test "only a scan's receiver looks at the stream of the other kind's packet" {
  var of_batches = Receiver(Link(sensor)), of_scans = scan_receiver_of(plant, [])
  sent = Link(Settings { ..sensor, stream: 3 }).encode(7, [20.0])
  for bytes in [sent.row, sent.column] { expect of_scans.receive(bytes) fails :other_stream(3) }
  for bytes in ScanLink(ScanSettings { ..plant, stream: 3 }).encode(7, scan_7) {
    expect of_batches.receive(bytes) fails :unknown_version(2)
  }
}
