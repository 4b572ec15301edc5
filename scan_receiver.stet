// Collects the packets of a stream of scans, in any order, and says what's known of each channel.

must only panic explicitly

import ./backlog { Backlog, Forgotten }
import ./band { Side }
import ./heard { Description, Heard }
import ./packet { Refusal, header_of, payload_of, scan_version }
import ./packing { index_at, unpack }
import ./reading { Reading }
import ./scan { Scan, is_made_from }
import ./scan_link { ScanLink }
import ./scan_part { channels_before }

// A reading was asked for by a name that no channel has.
pub data UnknownChannel { name: Text }

pub UnknownChannel is Shown {
  fn text(self) -> Text { "no channel is named \"{@name}\"" }
}

pub type ScanReceiver {
  internal readonly link: ScanLink,
  // A scan is here from when its first packet is accepted.
  internal readonly scans: Backlog<Scan>,
}
  claim every entry in @scans.items.entries() { entry.value.is_valid(@link.layout) }

pub fn ScanReceiver.new(take link: ScanLink) -> ScanReceiver {
  ScanReceiver { link, scans: Backlog.new() }
}

// Whether a part's row packet has been accepted, or its column packet.
internal spec fn ScanReceiver.has_side(self, number: u64, part: u16, side: Side) -> Bool {
  @scans.get(number) is some(known) and known.has_side(part, side)
}

// Whether whatever it has of a scan was made from these values, and has this checksum.
internal spec fn ScanReceiver.is_true_to(self, number: u64, values: [F64], checksum: u32) -> Bool {
  known = @scans.get(number) else return true
  known.is_of(@link.layout, values) and known.checksum == checksum
}

// Whether the bytes are a packet that was made from these values, for a scan that's neither
// forgotten nor in use for other values.
internal spec fn ScanReceiver.awaits(self, bytes: [u8], values: [F64]) -> Bool {
  if not @link.owns(bytes) { return false }
  header = header_of(bytes)
  header.part is some(part)
    and @link.describes(bytes, header.number, part, header.side, values)
    and header.number >= @scans.first_kept
    and @is_true_to(header.number, values, header.content_checksum)
}

// What's known of one of a part's channels.
internal spec fn ScanReceiver.known_reading(self, number: u64, part: u16, i: Int) -> Reading {
  require part < @link.layout.size, 0 <= i < @link.layout[part].coders.size

  known = @scans.get(number) else return :missing
  known.known_reading(@link.layout, part, i)
}

// Takes in a packet, and returns the number of its scan. A duplicate is accepted, and changes
// nothing.
pub fn ScanReceiver.receive(edit self, bytes: [u8]) -> u64 fails Refusal {
  claim identical(@link, old @link), @scans.first_kept == old @scans.first_kept

  // Only an undamaged packet with this receiver's stream and settings is ever accepted.
  claim if succeeds {
    @link.owns(bytes) and result == header_of(bytes).number >= @scans.first_kept
  }

  // It changes just its own part of its own scan.
  claim every number: u64 {
    if fails or number != result { identical(@scans.get(number), (old @scans).get(number)) }
  }

  claim if succeeds {
    every part: u16 {
      part == header_of(bytes).part or @arrived(result, part) == (old self).arrived(result, part)
    }
  }

  claim if succeeds and header_of(bytes).part is some(part) {
    every side: Side {
      @has_side(result, part, side)
        == (side == header_of(bytes).side or (old self).has_side(result, part, side))
    }
  }

  // The first packet of a scan sets its checksum, and one of any part that differs is a conflict.
  claim if succeeds {
    @scans.get(result) is some(stored) and stored.checksum == header_of(bytes).content_checksum
  }

  claim if @link.owns(bytes) and (old @scans).get(header_of(bytes).number) is some(earlier) {
    if earlier.checksum != header_of(bytes).content_checksum { fails :conflict }
  }

  // A genuine packet is always accepted, and is stored as it was sent.
  claim every values: List<F64> {
    if (old self).awaits(bytes, values) { succeeds and @awaits(bytes, values) }
  }

  claim if succeeds and header_of(bytes).part is some(part) {
    every i in 0..@link.layout[part].coders.size {
      @known_reading(result, part, i).refines((old self).known_reading(result, part, i))
    }
  }

  (number, part, description) = open_packet(@link, bytes)
  prove every values: List<F64> {
    if @awaits(bytes, values) { is_made_from(description, @link.layout[part], values) }
  }

  if @scans.has_forgotten(number) { fail :too_late(number) }
  if edit @scans.get(number) is some(known) {
    known.add(@link.layout, part, description)
  } else {
    @scans.put(number, Scan(@link.layout, part, description))
  }

  number
}

// Whether a packet has this description of this part in it.
spec fn carries(link: ScanLink, bytes: [u8], part: u16, description: Description) -> Bool {
  link.owns(bytes)
    and part == header_of(bytes).part
    and description.side == header_of(bytes).side
    and description.content_checksum == header_of(bytes).content_checksum
    and description.indexes.size == link.layout[part].coders.size
    and every i, index in description.indexes {
      index == index_at(link.layout[part], payload_of(bytes), i)
    }
}

// Returns the numbers of a packet's scan and part, and its description of that part.
fn open_packet(link: ScanLink, bytes: [u8]) -> (u64, u16, Description) fails Refusal {
  claim succeeds == link.owns(bytes)
  claim if succeeds {
    result.0 == header_of(bytes).number and carries(link, bytes, result.1, result.2)
  }

  (header, payload) = packet.read(bytes, newest: scan_version)
  if header.stream != link.stream { fail :other_stream(header.stream) }
  part_number = header.part else fail :other_settings  // It's from a single sensor.
  if header.settings_checksum != link.settings_checksum { fail :other_settings }
  part = link.layout.get(part_number) else fail :damaged
  if bytes.size != part.packet_size() { fail :damaged }
  indexes = unpack(part, payload)
  description = Description {
    side: header.side,
    content_checksum: header.content_checksum,
    indexes,
  }

  (header.number, part_number, description)
}

// Returns what has arrived of one part of a scan, or none if neither of its packets has.
fn ScanReceiver.arrived(self, number: u64, part: u16) -> read Heard? {
  (try @scans.get(number)).parts.get(part)
}

// Whether the readings begin with what's known of each channel in that many parts.
spec fn ScanReceiver.is_report(self, readings: [Reading], number: u64, part_count: Int) -> Bool {
  require part_count <= @link.layout.size

  every part in 0..part_count {
    @link.layout[part].end() <= readings.size
      and every i in @link.layout[part].first..@link.layout[part].end() {
        identical(readings[i], @known_reading(number, u16(part), i - @link.layout[part].first))
      }
  }
}

// Returns what's known so far of each channel in a scan, in the list's order.
pub fn ScanReceiver.readings(self, number: u64) -> List<Reading> fails Forgotten {
  claim fails == (number < @scans.first_kept)
  claim if succeeds {
    result.size == @link.positions.size and @is_report(result, number, @link.layout.size)
  }

  if @scans.has_forgotten(number) { fail Forgotten { batch: number } }
  var readings = List<Reading>()
  for i, part in @link.layout {
    invariant readings.size == channels_before(@link.layout, i)
    invariant @is_report(readings, number, i)

    if @arrived(number, u16(i)) is some(known) {
      readings.append(known.readings(part, part.coders.size))
    } else {
      readings.grow_by(part.coders.size, :missing)
    }
  }

  readings
}

// Returns what's known so far of one channel in a scan.
pub fn ScanReceiver.reading(self, number: u64, name: Str) -> Reading
    fails UnknownChannel | Forgotten {
  claim (fails UnknownChannel) == not @link.positions.has(name)
  claim succeeds == (@link.positions.has(name) and number >= @scans.first_kept)
  claim if succeeds and @link.positions.get(name) is some(i) {
    identical(result, @readings(number)[i])
  }

  position = @link.positions.get(name) else fail UnknownChannel { name }
  if @scans.has_forgotten(number) { fail Forgotten { batch: number } }
  part_number = @link.part_of(position)
  known = @arrived(number, part_number) else return :missing
  part = @link.layout[part_number]
  known.decode(part, part.coders.size, position - part.first)
}

// Frees the scans whose numbers are less than this one, and refuses their packets from now on.
// That can't be undone, so don't take the number from a packet, whose sender may have it wrong.
pub fn ScanReceiver.forget_before(edit self, number: u64) {
  claim identical(@link, old @link), @scans.first_kept == max(old @scans.first_kept, number)
  claim every kept: u64 {
    if kept >= number { identical(@scans.get(kept), (old @scans).get(kept)) }
  }

  @scans.forget_before(number)
}
