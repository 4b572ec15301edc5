// The frame around one description of a batch, or of one part of a scan. README.md lays out its
// bytes, under "The packets' format".

must not panic

import crc
import ./band { Side }

pub const batch_version = 1
pub const scan_version = 2

pub type Version = u8 where batch_version <= it <= scan_version

const header_size = 22
const part_number_size = 2
const trailer_size = 4

pub const overhead = header_size + trailer_size
pub const scan_overhead = overhead + part_number_size

// Why a packet was refused. Both kinds of receiver give these, so each message has to suit both.
pub type Refusal =
  | damaged  // It was cut short or changed, or no sender could have made it.
  | unknown_version(u8)
  | other_stream(u32)
  | other_settings
  | conflict       // It disagrees with an earlier packet that had the same batch or scan number.
  | too_late(u64)  // Its batch or scan, which has this number, has been forgotten.

pub Refusal is Shown {
  fn text(self) -> Text {
    match self {
      :damaged => "the packet is damaged"
      :unknown_version(found) =>
        "the packet has version {found} of the format, which can't be read here"
      :other_stream(stream) => "the packet belongs to stream {stream}"
      :other_settings => "the packet's sender has different settings"
      :conflict => "the packet disagrees with an earlier one that had the same batch or scan number"
      :too_late(number) => "the packet's batch or scan, {number}, has been forgotten"
    }
  }
}

pub data Header {
  side: Side,
  stream: u32,
  settings_checksum: u32,
  // The batch's number, or the scan's.
  number: u64,
  // This covers every row and column of the batch or scan, so two with one number aren't mixed.
  content_checksum: u32,
  // Only a scan's packets have one.
  part: u16? = none,
}

// Whether a packet ends with the checksum of every byte before it.
pub spec fn is_intact(packet: [u8]) -> Bool {
  end = packet.size - 4
  packet.size >= 26 and packet.load_le32(end) == crc.crc32c_of(0, packet[..end])
}

pub spec fn is_well_formed(packet: [u8]) -> Bool {
  is_intact(packet) and (packet[0] == 1 or has_part(packet)) and packet[1] <= 1
}

spec fn has_part(packet: [u8]) -> Bool { packet.size >= 28 and packet[0] == 2 }

// These two follow the format in README.md, and share nothing with `read` or `write`.
pub spec fn header_of(packet: [u8]) -> Header {
  require packet.size >= 26

  Header {
    side: if packet[1] == 0 { :row } else { :column },
    stream: packet.load_le32(2),
    settings_checksum: packet.load_le32(6),
    number: packet.load_le64(10),
    content_checksum: packet.load_le32(18),
    part: if has_part(packet) { packet.load_le16(22) } else { none },
  }
}

pub spec fn payload_of(packet: [u8]) -> [u8] {
  require packet.size >= 26

  start = if has_part(packet) { 24 } else { 22 }
  packet[start..packet.size - 4]
}

pub fn write(header: Header, payload: [u8]) -> List<u8> {
  require payload.size <= 4 << 32

  claim result.size == payload.size + if header.part is none { overhead } else { scan_overhead }
  claim is_well_formed(result), header_of(result) == header, payload_of(result) == payload

  version: Version = if header.part is none { batch_version } else { scan_version }
  var packet = List<u8>()
  packet.reserve(payload.size + scan_overhead)
  packet.extend([version, u8(Int(header.side))])
  packet.put_le32(header.stream)
  packet.put_le32(header.settings_checksum)
  packet.put_le64(header.number)
  packet.put_le32(header.content_checksum)
  if header.part is some(number) { packet.put_le16(number) }
  packet.extend(payload)
  packet.put_le32(crc.crc32c(0, packet))
  packet
}

// Returns a packet's header and its payload. A version after `newest` is refused as unknown.
pub fn read(packet: [u8], newest: Version) -> (Header, [u8]) fails Refusal {
  claim succeeds == (is_well_formed(packet) and packet[0] <= newest)
  claim if not is_intact(packet) { fails :damaged }
  claim if succeeds {
    result.0 == header_of(packet) and result.1 == payload_of(packet)
  }

  if packet.size < overhead { fail :damaged }
  end = packet.size - trailer_size
  if packet.load_le32(end) != crc.crc32c(0, packet[..end]) { fail :damaged }
  if not (batch_version <= packet[0] <= newest) { fail :unknown_version(packet[0]) }
  header = Header {
    side: Side.all.get(packet[1]) else fail :damaged,
    stream: packet.load_le32(2),
    settings_checksum: packet.load_le32(6),
    number: packet.load_le64(10),
    content_checksum: packet.load_le32(18),
  }

  if packet[0] == batch_version { return (header, packet[header_size..end]) }
  if packet.size < scan_overhead { fail :damaged }
  payload = packet[header_size + part_number_size..end]
  (Header { ..header, part: packet.load_le16(header_size) }, payload)
}

// Damage to any one byte is always noticed, however long the packet is.
pub proof fn changed_byte_shows(packet: [u8], at: Int, byte: u8) {
  require is_intact(packet), 0 <= at < packet.size, byte != packet[at]

  claim not is_intact(packet.with_item_at(at, byte))

  end = packet.size - 4
  if at < end { crc.crc32c_shows_change(0, packet[..end], at, byte) }
}
