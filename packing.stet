// Stores indexes end to end in a fixed number of bits each, lowest bit first, and pads the last
// byte with zeros.

must not panic

import ./coder { IndexBits }

pub fn packed_size(count: u32, bits: IndexBits) -> Size { (Int(count) * bits + 7) / 8 }

// Each index has to fit in that many bits.
pub fn pack(indexes: [u32], bits: IndexBits) -> List<u8> {
  require indexes.size <= u32.max_value()

  claim result.size == (indexes.size * bits + 7) / 8

  var packed = List.filled(packed_size(u32(indexes.size), bits), u8(0))
  var pending = u64(0), pending_bits = 0, at = 0
  for i, index in indexes {
    invariant 0 <= pending_bits < 32 and 8 * at + pending_bits == i * bits

    pending |= u64(index) << pending_bits
    pending_bits += bits
    if pending_bits >= 32 {
      packed.store_le32(at, u32.wrap(pending))
      pending >>= 32
      pending_bits -= 32
      at += 4
    }
  }

  packed[at..].copy_from(pending.le_bytes()[..packed.size - at])
  packed
}

pub fn unpack(packed: [u8], count: u32, bits: IndexBits) -> List<u32> {
  require packed.size == packed_size(count, bits)

  claim result.size == count

  // With a spare word at the end, even the last index can be read by a single load.
  var padded = List.filled(packed.size + 8, u8(0))
  padded[..packed.size].copy_from(packed)
  mask = (u64(1) << bits) - 1
  List.filled_by(count, i => {
    first_bit = i * bits
    u32.wrap((padded.load_le64(first_bit >> 3) >> (first_bit & 7)) & mask)
  })
}
