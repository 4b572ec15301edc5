import oneway { Link, Receiver, Settings }

// Both ends need the same settings.
const boiler = Settings {
  low: 0.0,
  high: 150.0,
  bit_budget: 16,
  expected_loss: 0.01,
  batch_size: 3,
}

fn main() {
  // The sender turns batch 0 into two packets of bytes.
  packets = Link(boiler).encode(0, [81.3, 81.9, 82.4])

  var receiver = Receiver(Link(boiler))
  Console.print(receiver.readings(0)[0].text(2))  // missing
  for packet in [packets.column, packets.row] {
    batch = receiver.receive(packet) catch refusal {
      Log.line("skipped a packet: {refusal}")
      continue
    }

    // This prints 80.37 to 81.43 (rough), and then 81.27 to 81.43.
    Console.print(receiver.readings(batch)[0].text(2))
  }

  receiver.forget_before(1)  // Batches are kept until you say so.
}
