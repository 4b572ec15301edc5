// Lets a test run on either kind of link, with one value in each batch or scan.

import oneway { Channel, Link, Reading, Receiver, ScanLink, ScanReceiver, ScanSettings, Settings }

pub type Kind = batch | scan

// A sender and its receiver.
pub type Ends = batches(Link, Receiver) | scans(ScanLink, ScanReceiver)

pub fn Ends.new(kind: Kind) -> Ends {
  (low, high, bit_budget, expected_loss) = (0.0, 150.0, 16, 0.01)
  match kind {
    :batch => {
      link = Link(Settings { low, high, bit_budget, expected_loss, batch_size: 1 })
      :batches(link, Receiver(link))
    }
    :scan => {
      boiler = Channel { name: "boiler", low, high, bit_budget }
      link = ScanLink(ScanSettings { channels: [boiler], expected_loss, packet_limit: 32 })
      :scans(link, ScanReceiver(link))
    }
  }
}

// Returns the row packet, and then the column packet.
pub fn Ends.encode(self, number: u64, value: F64) -> List<List<u8>> {
  match self {
    :batches(link, _) => {
      packets = link.encode(number, [value])
      [packets.row, packets.column]
    }
    :scans(link, _) => link.encode(number, [value])
  }
}

pub fn Ends.receive(edit self, bytes: [u8]) -> u64 {
  match edit self {
    :batches(_, receiver) => receiver.receive(bytes)
    :scans(_, receiver) => receiver.receive(bytes)
  }
}

pub fn Ends.reading(self, number: u64) -> Reading {
  match self {
    :batches(_, receiver) => receiver.readings(number)[0]
    :scans(_, receiver) => receiver.readings(number)[0]
  }
}

pub fn Ends.forget_before(edit self, number: u64) {
  match edit self {
    :batches(_, receiver) => receiver.forget_before(number)
    :scans(_, receiver) => receiver.forget_before(number)
  }
}
