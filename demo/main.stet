// Sends a boiler's temperatures over a link that loses, repeats and reorders packets, and prints
// what the other end learns.

import oneway { Link, Receiver, Settings }
import random

const settings = Settings {
  low: 0.0,
  high: 150.0,
  bit_budget: 14,
  expected_loss: 0.02,
  batch_size: 2,
}

const batch_count = 8

// The link is having a far worse day than the settings expect.
const actual_loss = 0.3

fn temperatures(batch: u64) -> List<F64> {
  List.filled_by(settings.batch_size, i => {
    minute = F64(Int(batch) * settings.batch_size + i)
    95.0 + 56.0 * (minute / 7.0).sin()
  })
}

fn cross_link(sent: [List<u8>]) -> List<List<u8>> {
  var rng = random.new(6), arrived = List<List<u8>>()
  for packet in sent {
    if rng.chance(actual_loss) { continue }
    arrived.push(packet)
    if rng.chance(0.2) { arrived.push(packet) }
  }

  rng.shuffle(edit arrived)
  arrived
}

fn main() {
  // In the plant.
  link = Link(settings)
  var sent = List<List<u8>>()
  for batch in 0..u64(batch_count) {
    packets = link.encode(batch, temperatures(batch))
    sent.extend([packets.row, packets.column])
  }

  // In the data center, which knows only the settings.
  var receiver = Receiver(Link(settings))
  for packet in cross_link(sent) {
    _ = receiver.receive(packet) catch refusal { Log.line("skipped a packet: {refusal}") }
  }

  Console.print("The band is {link.band_width()} cells wide.")
  Console.print("batch  measured  received")
  for batch in 0..u64(batch_count) {
    for i, reading in receiver.readings(batch) {
      measured = temperatures(batch)[i].to_fixed(2)
      Console.print("{"{batch}".pad_start(5)}  {measured.pad_start(8)}  {reading.text(2)}")
    }
  }
}
