// Lets a test run on either kind of link, with one value in each batch or scan. It isn't a
// .tests file, since the scripts in test/ couldn't import that.

import oneway { Link, Reading, Receiver, ScanLink, ScanReceiver, ScanSettings }
import ./fixtures { boiler, plant, sensor }

pub type Kind = batch | scan

// One of the two packets. The package has a type for this too, but it isn't public.
pub type Side = row | column

// A sender and its receiver.
pub type Ends = batches(Link, Receiver) | scans(ScanLink, ScanReceiver)

pub fn Ends.new(kind: Kind) -> Ends {
  match kind {
    :batch => {
      link = Link(sensor)
      :batches(link, Receiver(link))
    }
    :scan => {
      link = ScanLink(ScanSettings { ..plant, channels: [boiler] })
      :scans(link, ScanReceiver(link))
    }
  }
}

// Returns the row packet, and then the column packet.
pub fn Ends.encode(self, number: u64, value: F64) -> List<List<u8>> {
  match self {
    :batches(link, _) => {
      packets = link.encode(number, [value])
      [packets.row, packets.column]
    }
    :scans(link, _) => link.encode(number, [value])
  }
}

pub fn Ends.receive(edit self, bytes: [u8]) -> u64 {
  match edit self {
    :batches(_, receiver) => receiver.receive(bytes)
    :scans(_, receiver) => receiver.receive(bytes)
  }
}

// Gives the receiver one of a value's two packets.
pub fn Ends.send(edit self, number: u64, value: F64, side: Side) {
  _ = @receive(@encode(number, value)[Int(side)])
}

pub fn Ends.reading(self, number: u64) -> Reading {
  match self {
    :batches(_, receiver) => receiver.readings(number)[0]
    :scans(_, receiver) => receiver.readings(number)[0]
  }
}

pub fn Ends.forget_before(edit self, number: u64) {
  match edit self {
    :batches(_, receiver) => receiver.forget_before(number)
    :scans(_, receiver) => receiver.forget_before(number)
  }
}
