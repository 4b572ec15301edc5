// Stores indexes end to end in a fixed number of bits each, lowest bit first, and pads the last
// byte with zeros.

must not panic

import ./coder { IndexBits }

pub fn packed_size(count: u32, bits: IndexBits) -> Size { (Int(count) * bits + 7) / 8 }

// Each index has to fit in that many bits.
pub fn pack(indexes: [u32], bits: IndexBits) -> List<u8> {
  require indexes.size <= u32.max_value()

  claim result.size == (indexes.size * bits + 7) / 8

  // Each pass stores a whole word and has no branch, so there's a spare word at the end.
  size = packed_size(u32(indexes.size), bits)
  var packed = List.filled(size + 8, u8(0))
  var pending = u64(0)
  for i, index in indexes {
    first_bit = i * bits
    pending |= u64(index) << (first_bit % 8)
    packed.store_le64(first_bit / 8, pending)
    pending >>= (first_bit % 8 + bits) / 8 * 8
  }

  packed.truncate(size)
  packed
}

pub fn unpack(packed: [u8], count: u32, bits: IndexBits) -> List<u32> {
  require packed.size == packed_size(count, bits)

  claim result.size == count

  mask = (u64(1) << bits) - 1
  List.filled_by(count, i => {
    first_bit = i * bits
    word = packed.le64(first_bit / 8) else packed[first_bit / 8..].load_le64_padded()
    u32.wrap((word >> (first_bit % 8)) & mask)
  })
}
