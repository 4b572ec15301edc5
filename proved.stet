// Laws that involve several calls. This file has no "pub module" line, so the package's users can't
// import it.

part proved_scans

import ./coder { Coder, either_reports_value }
import ./heard { Description, Heard }
import ./link { Link, Packets }
import ./packet { changed_byte_shows, header_of }
import ./reading { Reading }
import ./receiver { Receiver }
import ./scan_link { ScanLink }
import ./scan_receiver { ScanReceiver }
import ./settings { ScanSettings, Settings }

// Returns none if either description is refused.
fn merged(coder: Coder, first: Description, second: Description) -> Heard? {
  require first.indexes.size == second.indexes.size

  var both = Heard(coder, first) catch _ { return none }
  both.add(coder, second) catch _ { return none }
  both
}

// Two descriptions give the same result in either order, or else one is refused in either order.
pub fn order_is_ignored(coder: Coder, a: Description, b: Description) -> Bool {
  require a.indexes.size == b.indexes.size

  claim result

  merged(coder, a, b) == merged(coder, b, a)
}

// Once descriptions have been accepted, a duplicate of either is accepted too, and changes nothing.
pub fn duplicates_are_ignored(coder: Coder, a: Description, b: Description) -> Bool {
  require a.indexes.size == b.indexes.size

  claim result

  alone = Heard(coder, a) catch _ { return true }
  if merged(coder, a, a) != alone { return false }
  both = merged(coder, a, b) else return true
  var repeated = copy both
  repeated.add(coder, a) catch _ { return false }
  if repeated != both { return false }
  repeated.add(coder, b) catch _ { return false }
  repeated == both
}

// Something that happens to a receiver.
pub type Event = arrives(List<u8>) | forgets_before(u64)

// Whether the bytes have good checksums, and are labeled as this batch of this link.
spec fn passes_for(bytes: [u8], link: Link, number: u64) -> Bool {
  link.owns(bytes) and header_of(bytes).number == number
}

// Whether the batch isn't forgotten, and only its own two packets pass for it. Any other bytes may
// arrive, and any of them may be lost, repeated or reordered.
spec fn is_fair(events: [Event], link: Link, number: u64, sent: Packets) -> Bool {
  every event in events {
    match event {
      :arrives(bytes) =>
        bytes == sent.row or bytes == sent.column or not passes_for(bytes, link, number)
      :forgets_before(first_kept) => first_kept <= number
    }
  }
}

spec fn has_arrived(events: [Event], packet: [u8]) -> Bool {
  any event in events { event is :arrives(bytes) and bytes == packet }
}

// What a value decodes to, given which of its descriptions have arrived.
spec fn decoded(coder: Coder, value: F64, has_row: Bool, has_column: Bool) -> Reading {
  place = coder.encode(value)
  match (has_row, has_column) {
    (true, true) => coder.decode_pair(place.row, place.column)
    (true, false) => coder.decode_alone(:row, place.row)
    (false, true) => coder.decode_alone(:column, place.column)
    (false, false) => :missing
  }
}

// Encodes a batch, puts a new receiver through the events, and returns its readings of that batch.
// It fails if one of the batch's own packets is refused.
pub fn readings_after(link: Link, number: u64, values: [F64], events: [Event]) -> List<Reading> {
  proved require values.size == link.batch_size
  proved require is_fair(events, link, number, link.encode(number, values))

  spec has_row = has_arrived(events, link.encode(number, values).row)
  spec has_column = has_arrived(events, link.encode(number, values).column)

  claim succeeds and result.size == values.size
  claim succeeds and every i, value in values {
    identical(result[i], decoded(link.coder, value, has_row, has_column))
  }

  sent = link.encode(number, values)
  var receiver = Receiver(link)
  for at, event in events {
    invariant identical(receiver.link, link) and receiver.batches.first_kept <= number
    invariant receiver.is_true_to(number, values, header_of(sent.row).content_checksum)
    invariant receiver.has_side(number, :row) == has_arrived(events[..at], sent.row)
    invariant receiver.has_side(number, :column) == has_arrived(events[..at], sent.column)

    match event {
      :arrives(bytes) => {
        _ = receiver.receive(bytes) catch refusal {
          if bytes == sent.row or bytes == sent.column { fail refusal }
        }
      }
      :forgets_before(first_kept) => receiver.forget_before(first_kept)
    }
  }

  receiver.readings(number)
}

// The values given to `encode` are reported truly, however their packets arrive. A reading is
// missing if neither did, and for a value in range, it's rough if one did and fine if both did.
pub proof fn values_are_reported(link: Link, number: u64, values: [F64], events: [Event], i: Int) {
  require values.size == link.batch_size, 0 <= i < values.size
  require is_fair(events, link, number, link.encode(number, values))

  spec sent = link.encode(number, values)
  spec arrived = Int(has_arrived(events, sent.row)) + Int(has_arrived(events, sent.column))
  spec is_in_range = link.coder.scale.low <= values[i] <= link.coder.scale.high
  spec reported = readings_after(link, number, values, events)[i]

  claim if arrived == 0 { reported is :missing } else { reported.reports(values[i]) }
  claim (reported is :rough(_)) == (is_in_range and arrived == 1)
  claim (reported is :fine(_)) == (is_in_range and arrived == 2)
  claim if reported is :rough(ends) | :fine(ends) {
    link.coder.scale.low <= ends.low <= values[i] <= ends.high <= link.coder.scale.high
      and ends.has_size()
  }

  claim (reported == :below(link.coder.scale.low))
    == (arrived > 0 and values[i] < link.coder.scale.low)
  claim (reported == :above(link.coder.scale.high))
    == (arrived > 0 and values[i] > link.coder.scale.high)

  either_reports_value(link.coder, values[i], :row)
  either_reports_value(link.coder, values[i], :column)
}

// On every link that can be made, either packet alone leaves at most a quarter of the cells, and
// the two together leave fewer than either did. At each end of the range, one of them may already
// leave just one.
pub proof fn each_packet_narrows(link: Link, value: F64) {
  require link.coder.scale.low <= value <= link.coder.scale.high

  spec band = link.coder.band
  spec cell = link.coder.scale.cell_of(value)
  spec in_row = band.span(:row, link.coder.encode(value).row).size()
  spec in_column = band.span(:column, link.coder.encode(value).column).size()

  claim 4 * in_row <= band.cells and 4 * in_column <= band.cells
  claim in_row > 1 or in_column > 1
  claim if 0 < cell < band.cells - 1 { in_row > 1 and in_column > 1 }
}

// Two histories that have the same events, in any order and any number of times each, give the
// same readings.
pub proof fn history_is_ignored(link: Link, number: u64, values: [F64], a: [Event], b: [Event]) {
  require values.size == link.batch_size
  require is_fair(a, link, number, link.encode(number, values))
  require every event in a { b.has(event) }, every event in b { a.has(event) }

  claim identical(readings_after(link, number, values, a), readings_after(link, number, values, b))
}

// No packet of another batch or another stream passes for this batch, so `is_fair` allows them all.
pub proof fn others_dont_pass(link: Link, number: u64, sender: Link, other: u64, values: [F64]) {
  require values.size == sender.batch_size
  require other != number or sender.stream != link.stream

  claim not passes_for(sender.encode(other, values).row, link, number)
  claim not passes_for(sender.encode(other, values).column, link, number)
}

// Nor does a packet that has been cut short, lengthened, or changed in one byte.
pub proof fn damaged_doesnt_pass(link: Link, packet: [u8], at: Int, byte: u8) {
  require link.owns(packet), 0 <= at < packet.size

  claim every bytes: List<u8> {
    if bytes.size != packet.size { not link.owns(bytes) }
  }

  claim if byte != packet[at] { not link.owns(packet.with_item_at(at, byte)) }

  if byte != packet[at] { changed_byte_shows(packet, at, byte) }
}
