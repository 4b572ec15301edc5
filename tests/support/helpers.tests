// The functions that tests share, to send packets, damage them and look at what comes out.

import crc
import oneway { Interval, Link, Packets, Reading, Receiver, ScanLink, ScanReceiver, ScanSettings }
import ./ends { Side }

// Returns a new receiver that has taken in these packets.
pub fn receiver_of(link: Link, packets: [List<u8>]) -> Receiver {
  var receiver = Receiver(link)
  for bytes in packets { _ = receiver.receive(bytes) }
  receiver
}

pub fn scan_receiver_of(settings: ScanSettings, packets: [List<u8>]) -> ScanReceiver {
  var receiver = ScanReceiver(ScanLink(settings))
  for bytes in packets { _ = receiver.receive(bytes) }
  receiver
}

pub fn packet_on(side: Side, packets: Packets) -> List<u8> {
  if side == :row { packets.row } else { packets.column }
}

// A batch's readings, by which of its packets arrived.
pub data Ways {
  neither: List<Reading>,
  row: List<Reading>,
  column: List<Reading>,
  both: List<Reading>,
}

pub fn each_way(link: Link, values: [F64]) -> Ways {
  Packets { row, column } = link.encode(0, values)
  Ways {
    neither: receiver_of(link, []).readings(0),
    row: receiver_of(link, [row]).readings(0),
    column: receiver_of(link, [column]).readings(0),
    both: receiver_of(link, [row, column]).readings(0),
  }
}

pub fn interval_of(reading: Reading) -> Interval {
  reading.interval() else panic("it has no interval")
}

pub fn size_of(reading: Reading) -> F64 { interval_of(reading).high - interval_of(reading).low }

// Returns the packet with one bit flipped. The count starts again at the packet's end.
pub fn flipped(packet: [u8], bit: Size) -> List<u8> {
  var changed = copy packet
  changed[bit / 8 % packet.size] ^= u8(1) << (bit % 8)
  changed
}

// Returns the packet with one byte changed, and a checksum that matches.
pub fn resealed(packet: [u8], at: Size, byte: u8) -> List<u8> {
  var changed = copy packet[..packet.size - 4]
  changed[at] = byte
  changed.put_le32(crc.crc32c(0, changed))
  changed
}
