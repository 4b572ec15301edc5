import oneway { Channel, ScanLink, ScanReceiver, ScanSettings }

// Both ends need the same settings.
const settings = ScanSettings {
  channels: [
    Channel { name: "boiler", low: 0.0, high: 150.0, bit_budget: 16 },
    Channel { name: "pressure", low: 0.0, high: 10.0, bit_budget: 13 },
    Channel { name: "frequency", low: 49.5, high: 50.5, bit_budget: 24 },
    Channel { name: "flow", low: -20.0, high: 500.0, bit_budget: 20 },
  ],
  expected_loss: 0.01,
  packet_limit: 32,  // This is so small that flow needs a second part.
}

fn main() {
  // The sender turns scan 7 into four packets: the two parts' rows, and then their columns.
  packets = ScanLink(settings).encode(7, [81.3, 6.2, 50.02, 310.0])

  // The first is lost.
  var receiver = ScanReceiver(ScanLink(settings))
  for packet in packets[1..] {
    _ = receiver.receive(packet) catch refusal { Log.line("skipped a packet: {refusal}") }
  }

  Console.print(receiver.readings(7)[0].text(2))      // 80.37 to 81.43 (rough)
  Console.print(receiver.reading(7, "flow").text(2))  // 309.91 to 310.04
  receiver.forget_before(8)
}
