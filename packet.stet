// The frame around one description of a batch. Numbers are little-endian.
//
//   1 byte    the format's version, which is 1
//   1 byte    0 if the packet has the batch's rows, or 1 if it has its columns
//   4 bytes   the stream
//   4 bytes   a checksum of the settings that give the indexes their meaning
//   8 bytes   the batch's number
//   4 bytes   a checksum of the batch's packed rows and then its packed columns
//   the rest  the packed indexes
//   4 bytes   a checksum of all the bytes before it
//
// Each checksum is a CRC-32C.

must not panic

import crc
import ./band { Side }

const version = 1
const header_size = 22
const trailer_size = 4

pub const overhead = header_size + trailer_size

// Why a packet was refused.
pub type Refusal =
  | damaged  // It was cut short or changed, or no sender could have made it.
  | unknown_version(u8)
  | other_stream(u32)
  | other_settings
  | conflict       // It disagrees with an earlier packet that had the same batch number.
  | too_late(u64)  // Its batch, which has this number, has been forgotten.

pub Refusal is Shown {
  fn text(self) -> Text {
    match self {
      :damaged => "the packet is damaged"
      :unknown_version(found) => "the packet has version {found} of the format, and not {version}"
      :other_stream(stream) => "the packet belongs to stream {stream}"
      :other_settings => "the packet's sender has different settings"
      :conflict => "the packet disagrees with an earlier one that had the same batch number"
      :too_late(batch) => "the packet's batch, {batch}, has been forgotten"
    }
  }
}

pub data Header {
  side: Side,
  stream: u32,
  settings_checksum: u32,
  batch: u64,
  // Both packets of a batch have this, so halves of different batches aren't taken for a pair.
  batch_checksum: u32,
}

// Whether a packet ends with the checksum of every byte before it.
pub spec fn is_intact(packet: [u8]) -> Bool {
  end = packet.size - 4
  packet.size >= 26 and packet.load_le32(end) == crc.crc32c_of(0, packet[..end])
}

pub spec fn is_well_formed(packet: [u8]) -> Bool {
  is_intact(packet) and packet[0] == 1 and packet[1] <= 1
}

// These two follow the format at the top of this file, and share nothing with `read` or `write`.
pub spec fn header_of(packet: [u8]) -> Header {
  require packet.size >= 26

  Header {
    side: if packet[1] == 0 { :row } else { :column },
    stream: packet.load_le32(2),
    settings_checksum: packet.load_le32(6),
    batch: packet.load_le64(10),
    batch_checksum: packet.load_le32(18),
  }
}

pub spec fn payload_of(packet: [u8]) -> [u8] {
  require packet.size >= 26

  packet[22..packet.size - 4]
}

pub fn write(header: Header, payload: [u8]) -> List<u8> {
  require payload.size <= 4 << 32

  claim result.size == payload.size + overhead
  claim is_well_formed(result), header_of(result) == header, payload_of(result) == payload

  var packet = List<u8>()
  packet.reserve(payload.size + overhead)
  packet.extend([version, u8(Int(header.side))])
  packet.put_le32(header.stream)
  packet.put_le32(header.settings_checksum)
  packet.put_le64(header.batch)
  packet.put_le32(header.batch_checksum)
  packet.extend(payload)
  packet.put_le32(crc.crc32c(0, packet))
  packet
}

// Returns a packet's header and its payload.
pub fn read(packet: [u8]) -> (Header, [u8]) fails Refusal {
  claim succeeds == is_well_formed(packet)
  claim if not is_intact(packet) { fails :damaged }
  claim if succeeds {
    result.0 == header_of(packet) and result.1 == payload_of(packet)
  }

  if packet.size < overhead { fail :damaged }
  end = packet.size - trailer_size
  if packet.load_le32(end) != crc.crc32c(0, packet[..end]) { fail :damaged }
  if packet[0] != version { fail :unknown_version(packet[0]) }
  header = Header {
    side: Side.all.get(packet[1]) else fail :damaged,
    stream: packet.load_le32(2),
    settings_checksum: packet.load_le32(6),
    batch: packet.load_le64(10),
    batch_checksum: packet.load_le32(18),
  }

  (header, packet[header_size..end])
}

// Damage to any one byte is always noticed, however long the packet is.
pub proof fn changed_byte_shows(packet: [u8], at: Int, byte: u8) {
  require is_intact(packet), 0 <= at < packet.size, byte != packet[at]

  claim not is_intact(packet.with_item_at(at, byte))

  end = packet.size - 4
  if at < end { crc.crc32c_shows_change(0, packet[..end], at, byte) }
}
