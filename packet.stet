// The frame around one description of a batch. Numbers are little-endian.
//
//   1 byte    the format's version, which is 1
//   1 byte    0 if the packet has the batch's rows, or 1 if it has its columns
//   4 bytes   the stream
//   4 bytes   a checksum of the settings that give the indexes their meaning
//   8 bytes   the batch's number
//   4 bytes   a checksum of the batch's packed rows and then its packed columns
//   the rest  the packed indexes
//   4 bytes   a checksum of all the bytes before it
//
// Each checksum is a CRC-32C.

must not panic

import crc
import ./band { Side }

const version = 1
const header_size = 22
const trailer_size = 4

pub const overhead = header_size + trailer_size

// Why a packet was refused.
pub type Refusal =
  | damaged  // It was cut short or changed, or no sender could have made it.
  | unknown_version(u8)
  | other_stream(u32)
  | other_settings
  | conflict       // It disagrees with an earlier packet that had the same batch number.
  | too_late(u64)  // Its batch, which has this number, has been forgotten.

pub Refusal is Shown {
  fn text(self) -> Text {
    match self {
      :damaged => "the packet is damaged"
      :unknown_version(found) => "the packet has version {found} of the format, and not {version}"
      :other_stream(stream) => "the packet belongs to stream {stream}"
      :other_settings => "the packet's sender has different settings"
      :conflict => "the packet disagrees with an earlier one that had the same batch number"
      :too_late(batch) => "the packet's batch, {batch}, has been forgotten"
    }
  }
}

pub data Header {
  side: Side,
  stream: u32,
  settings_checksum: u32,
  batch: u64,
  // Both packets of a batch have this, so halves of different batches aren't taken for a pair.
  batch_checksum: u32,
}

pub fn write(header: Header, payload: [u8]) -> List<u8> {
  require payload.size <= 4 << 32

  claim result.size == payload.size + overhead

  var packet = List<u8>()
  packet.reserve(payload.size + overhead)
  packet.extend([version, u8(Int(header.side))])
  packet.put_le32(header.stream)
  packet.put_le32(header.settings_checksum)
  packet.put_le64(header.batch)
  packet.put_le32(header.batch_checksum)
  packet.extend(payload)
  packet.put_le32(crc.crc32c(0, packet))
  packet
}

// Returns a packet's header and its payload.
pub fn read(packet: [u8]) -> (Header, [u8]) fails Refusal {
  if packet.size < overhead { fail :damaged }
  end = packet.size - trailer_size
  if packet.load_le32(end) != crc.crc32c(0, packet[..end]) { fail :damaged }
  if packet[0] != version { fail :unknown_version(packet[0]) }
  header = Header {
    side: Side.all.get(packet[1]) else fail :damaged,
    stream: packet.load_le32(2),
    settings_checksum: packet.load_le32(6),
    batch: packet.load_le64(10),
    batch_checksum: packet.load_le32(18),
  }

  (header, packet[header_size..end])
}
