// Collects the packets of a stream of scans, in any order, and says what's known of each channel.

must only panic explicitly

import sorted { SortedMap }
import ./batch { Batch, Description }
import ./packet { Refusal, scan_version }
import ./reading { Reading }
import ./receiver { Forgotten }
import ./scan { Scan }
import ./scan_link { ScanLink }

// A reading was asked for by a name that no channel has.
pub data UnknownChannel { name: Text }

pub UnknownChannel is Shown {
  fn text(self) -> Text { "no channel is named \"{@name}\"" }
}

pub type ScanReceiver {
  internal readonly link: ScanLink,
  scans: SortedMap<u64, Scan>,
  internal readonly first_kept: u64 = 0,
}

pub fn ScanReceiver.new(take link: ScanLink) -> ScanReceiver {
  ScanReceiver { link, scans: SortedMap.new() }
}

// Takes in a packet, and returns the number of its scan. A duplicate is accepted, and changes
// nothing.
pub fn ScanReceiver.receive(edit self, bytes: [u8]) -> u64 fails Refusal {
  (number, part, description) = open_packet(@link, bytes)
  if number < @first_kept { fail :too_late(number) }
  if edit @scans.get(number) is some(known) {
    known.add(@link.layout, part, description)
  } else {
    _ = @scans.put(number, Scan(@link.layout, part, description))
  }

  number
}

// Returns the numbers of a packet's scan and part, and its description of that part.
fn open_packet(link: ScanLink, bytes: [u8]) -> (u64, u16, Description) fails Refusal {
  (header, payload) = packet.read(bytes, scan_version)
  if header.stream != link.stream { fail :other_stream(header.stream) }
  part_number = header.part else fail :other_settings  // It's from a single sensor.
  if header.settings_checksum != link.settings_checksum { fail :other_settings }
  part = link.layout.get(part_number) else fail :damaged
  if bytes.size != part.packet_size() { fail :damaged }
  indexes = part.unpack(payload)
  description = Description { side: header.side, batch_checksum: header.batch_checksum, indexes }
  (header.batch, part_number, description)
}

// Returns what has arrived of one part of a scan, or none if neither of its packets has.
fn ScanReceiver.arrived(self, number: u64, part: u16) -> read Batch? {
  (try @scans.get(number)).parts.get(part)
}

// Returns what's known so far of each channel in a scan, in the list's order.
pub fn ScanReceiver.readings(self, number: u64) -> List<Reading> fails Forgotten {
  if number < @first_kept { fail Forgotten { batch: number } }
  var readings = List<Reading>()
  for i, part in @link.layout {
    if @arrived(number, u16(i)) is some(known) {
      readings.append(known.readings(part, part.coders.size))
    } else {
      readings.grow_by(part.coders.size, :missing)
    }
  }

  readings
}

// Returns what's known so far of one channel in a scan.
pub fn ScanReceiver.reading(self, number: u64, name: Str) -> Reading
    fails UnknownChannel | Forgotten {
  position = @link.positions.get(name) else fail UnknownChannel { name }
  if number < @first_kept { fail Forgotten { batch: number } }
  part_number = @link.part_of(position)
  known = @arrived(number, part_number) else return :missing
  part = @link.layout[part_number]
  known.decode(part, part.coders.size, position - part.first)
}

// Frees the scans whose numbers are less than this one, and refuses their packets from now on.
pub fn ScanReceiver.forget_before(edit self, number: u64) {
  // `remove_range` would visit the whole map, even to remove one scan.
  while @scans.first() is some(oldest) and oldest.key < number {
    decreases @scans.size

    _ = @scans.pop_first()
  }

  @first_kept = max(@first_kept, number)
}
