// Collects the packets of a stream of scans, in any order, and says what's known of each channel.

must only panic explicitly

import sorted { SortedMap }
import ./batch { Batch, Description }
import ./packet { Refusal, scan_version }
import ./reading { Reading }
import ./scan { Scan }
import ./scan_link { ScanLink }

pub type ScanReceiver { internal readonly link: ScanLink, scans: SortedMap<u64, Scan> }

pub fn ScanReceiver.new(take link: ScanLink) -> ScanReceiver {
  ScanReceiver { link, scans: SortedMap.new() }
}

// Takes in a packet, and returns the number of its scan. A duplicate is accepted, and changes
// nothing.
pub fn ScanReceiver.receive(edit self, bytes: [u8]) -> u64 fails Refusal {
  (number, part, description) = open_packet(@link, bytes)
  if edit @scans.get(number) is some(known) {
    known.add(@link.layout, part, description)
  } else {
    _ = @scans.put(number, Scan(@link.layout, part, description))
  }

  number
}

// Returns the numbers of a packet's scan and part, and its description of that part.
fn open_packet(link: ScanLink, bytes: [u8]) -> (u64, u16, Description) fails Refusal {
  (header, payload) = packet.read(bytes, scan_version)
  if header.stream != link.stream { fail :other_stream(header.stream) }
  part_number = header.part else fail :other_settings  // It's from a single sensor.
  if header.settings_checksum != link.settings_checksum { fail :other_settings }
  part = link.layout.get(part_number) else fail :damaged
  if bytes.size != part.packet_size() { fail :damaged }
  indexes = part.unpack(payload)
  description = Description { side: header.side, batch_checksum: header.batch_checksum, indexes }
  (header.batch, part_number, description)
}

// Returns what has arrived of one part of a scan, or none if neither of its packets has.
fn ScanReceiver.arrived(self, number: u64, part: u16) -> read Batch? {
  (try @scans.get(number)).parts.get(part)
}

// Returns what's known so far of each channel in a scan, in the list's order.
pub fn ScanReceiver.readings(self, number: u64) -> List<Reading> {
  var readings = List<Reading>()
  for i, part in @link.layout {
    if @arrived(number, u16(i)) is some(known) {
      readings.append(known.readings(part, part.coders.size))
    } else {
      readings.grow_by(part.coders.size, :missing)
    }
  }

  readings
}
