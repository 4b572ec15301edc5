import oneway { Link, Receiver, Settings }

const boiler = Settings {
  low: 0.0,
  high: 150.0,
  bit_budget: 16,
  expected_loss: 0.01,
  batch_size: 1,
}

// The sender numbers its batches by the time in seconds, and this keeps the last 100 seconds'
// worth.
fn receive_recent(edit receiver: Receiver, packet: [u8]) {
  // The number to forget by comes from this machine's clock, and never from a packet.
  if u64.of(Clock.now().seconds() - 100) is some(oldest) { receiver.forget_before(oldest) }
  _ = receiver.receive(packet) catch refusal { Log.line("skipped a packet: {refusal}") }
}

fn main() {
  link = Link(boiler)
  var receiver = Receiver(link)

  // The sender's clock is a year fast for one batch, and the next is still heard.
  now = u64(Clock.now().seconds())
  for batch in [now + 365 * 24 * 3600, now] {
    packets = link.encode(batch, [20.0])
    for packet in [packets.row, packets.column] { receive_recent(edit receiver, packet) }
  }

  Console.print(receiver.readings(now)[0].text(2))  // 19.87 to 20.02
}
