// The checksums by which a receiver tells that a sender has its settings. README.md gives the bytes
// that they cover, under "The packets' format".

must only panic explicitly

import crc
import ./coder { Coder }
import ./scan_part { Part, are_parts_of }
import ./settings { Channel }

pub fn checksum_sensor(coder: Coder, batch_size: u32) -> u32 {
  var bytes = List<u8>()
  put_end(edit bytes, coder.scale.low)
  put_end(edit bytes, coder.scale.high)
  put_table(edit bytes, coder)
  bytes.put_le32(batch_size)
  crc.crc32c(0, bytes)
}

// The sizes of the parts and of the names are included, so no two lists give the same bytes.
pub fn checksum_channels(channels: [Channel], layout: [Part]) -> u32 {
  proved require are_parts_of(layout, channels.size)

  var bytes = List<u8>()
  for part in layout {
    bytes.put_le16(u16(part.coders.size))
    for i, coder in part.coders {
      name = channels[part.first + i].name
      bytes.put_le64(u64(name.size))
      bytes.extend(name)

      // The table goes between the two ends, since side by side they would confuse the same pairs
      // of ranges as a single sensor's checksum does.
      put_end(edit bytes, coder.scale.low)
      put_table(edit bytes, coder)
      put_end(edit bytes, coder.scale.high)
    }
  }

  crc.crc32c(0, bytes)
}

// Adding zero turns -0.0 into 0.0, so that equal ends have equal bits.
fn put_end(edit bytes: List<u8>, end: F64) { bytes.put_le64((end + 0.0).bits()) }

fn put_table(edit bytes: List<u8>, coder: Coder) {
  bytes.extend([u8(coder.bits), u8(coder.band.width)])
}
