// Collects a stream's packets, in any order, and says what's known of each batch.

must only panic explicitly

import ./backlog { Backlog, Forgotten }
import ./band { Side }
import ./coder { Coders }
import ./heard { Description, Heard, genuine_is_welcome }
import ./link { Link }
import ./packet { Refusal, batch_version, header_of, payload_of }
import ./packing { index_at, packed_size, unpack }
import ./reading { Reading }

pub type Receiver {
  internal readonly link: Link,
  // A batch is here from when its first packet is accepted.
  internal readonly batches: Backlog<Heard>,
}
  claim every entry in @batches.items.entries() {
    entry.value.is_valid(@link.coder, @link.batch_size)
  }

pub fn Receiver.new(take link: Link) -> Receiver {
  claim every number: u64 { not result.has_heard(number) }

  Receiver { link, batches: Backlog.new() }
}

// Whether either of a batch's packets has been accepted.
spec fn Receiver.has_heard(self, number: u64) -> Bool { @batches.items.has(number) }

// Whether a batch's row packet has been accepted, or its column packet.
internal spec fn Receiver.has_side(self, number: u64, side: Side) -> Bool {
  @batches.get(number) is some(known) and known.indexes(side) is not none
}

// Whether whatever it has of a batch was made from these values, and has this checksum.
internal spec fn Receiver.is_true_to(self, number: u64, values: [F64], checksum: u32) -> Bool {
  known = @batches.get(number) else return true
  known.is_of(@link.coder, values) and known.checksum == checksum
}

// Whether the bytes are a packet that was made from these values, for a batch that's neither
// forgotten nor in use for other values.
internal spec fn Receiver.awaits(self, bytes: [u8], values: [F64]) -> Bool {
  if not @link.owns(bytes) { return false }
  header = header_of(bytes)
  @link.describes(bytes, header.number, header.side, values)
    and header.number >= @batches.first_kept
    and @is_true_to(header.number, values, header.content_checksum)
}

// What's known of one reading.
spec fn Receiver.known_reading(self, number: u64, i: Int) -> Reading {
  require 0 <= i < @link.batch_size

  known = @batches.get(number) else return :missing
  known.known_reading(@link.coder, @link.batch_size, i)
}

// Takes in a packet, and returns the number of its batch. A duplicate is accepted, and changes
// nothing.
pub fn Receiver.receive(edit self, bytes: [u8]) -> u64 fails Refusal {
  claim identical(@link, old @link), @batches.first_kept == old @batches.first_kept
  claim every number: u64 {
    if fails or number != result { @batches.get(number) == (old @batches).get(number) }
  }

  // Only an undamaged packet with this receiver's stream and settings is ever accepted.
  claim if succeeds { @link.owns(bytes) and result == header_of(bytes).number }
  claim if succeeds { @has_heard(result) and result >= @batches.first_kept }
  claim if succeeds {
    every side: Side {
      @has_side(result, side)
        == (side == header_of(bytes).side or (old self).has_side(result, side))
    }
  }

  // Packets whose content checksums differ are never combined.
  claim if succeeds and (old @batches).get(result) is some(earlier) {
    earlier.checksum == header_of(bytes).content_checksum
  }

  claim if succeeds {
    @batches.get(result) is some(stored) and stored.checksum == header_of(bytes).content_checksum
  }

  // A genuine packet is always accepted, and is stored as it was sent.
  claim every values: List<F64> {
    if (old self).awaits(bytes, values) { succeeds and @awaits(bytes, values) }
  }

  claim every number: u64 {
    every i in 0..@link.batch_size {
      @known_reading(number, i).refines((old self).known_reading(number, i))
    }
  }

  (number, description) = open_packet(@link, bytes)

  // None of the checks below can refuse a genuine packet.
  prove every values: List<F64> {
    if @awaits(bytes, values) {
      @link.coder.gives(description.indexes, description.side, values)
        and description.is_possible(@link.coder)
        and if @batches.get(number) is some(known) { known.agrees_with(@link.coder, description) }
    }
  } by {
    // Its indexes and the stored ones were made from the same values.
    genuine_is_welcome(@link.coder, description, values)
  }

  if @batches.has_forgotten(number) { fail :too_late(number) }
  if edit @batches.get(number) is some(known) {
    known.add(@link.coder, description)
  } else {
    @batches.put(number, Heard(@link.coder, description))
  }

  number
}

// Whether a packet has this description in it.
spec fn carries(link: Link, bytes: [u8], description: Description) -> Bool {
  link.owns(bytes)
    and description.side == header_of(bytes).side
    and description.content_checksum == header_of(bytes).content_checksum
    and description.indexes.size == link.batch_size
    and every i, index in description.indexes { index == index_at(link, payload_of(bytes), i) }
}

// Returns the number of a packet's batch, and its description of that batch.
fn open_packet(link: Link, bytes: [u8]) -> (u64, Description) fails Refusal {
  claim succeeds == link.owns(bytes)
  claim if succeeds {
    result.0 == header_of(bytes).number and carries(link, bytes, result.1)
  }

  // This refuses a scan's packet for its version, whatever its stream is.
  (header, payload) = packet.read(bytes, newest: batch_version)
  if header.stream != link.stream { fail :other_stream(header.stream) }
  if header.settings_checksum != link.settings_checksum { fail :other_settings }
  if payload.size != packed_size(link) { fail :damaged }
  indexes = unpack(link, payload)
  description = Description {
    side: header.side,
    content_checksum: header.content_checksum,
    indexes,
  }

  (header.number, description)
}

// Returns what's known so far of each reading in a batch.
pub fn Receiver.readings(self, number: u64) -> List<Reading> fails Forgotten {
  claim fails == (number < @batches.first_kept)
  claim if succeeds {
    result.size == @link.batch_size
      and every i in 0..result.size { identical(result[i], @known_reading(number, i)) }
      and every reported in result { (reported is :missing) == not @has_heard(number) }
  }

  // To call it missing would take back what the receiver may already have reported.
  if @batches.has_forgotten(number) { fail Forgotten { batch: number } }
  known = @batches.get(number) else return List.filled(@link.batch_size, Reading.missing)
  known.readings(@link.coder, @link.batch_size)
}

// Frees the batches whose numbers are less than this one, and refuses their packets from now on.
// That can't be undone, so don't take the number from a packet, whose sender may have it wrong.
pub fn Receiver.forget_before(edit self, number: u64) {
  claim identical(@link, old @link), @batches.first_kept == max(old @batches.first_kept, number)
  claim every kept: u64 {
    if kept >= number { @batches.get(kept) == (old @batches).get(kept) }
  }

  @batches.forget_before(number)
}
