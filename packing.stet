// Stores indexes end to end in a fixed number of bits each, lowest bit first, and pads the last
// byte with zeros.

must not panic

part proofs/packing

import cursor/low_bits
import ./coder { IndexBits }

pub fn packed_size(count: u32, bits: IndexBits) -> Size { (Int(count) * bits + 7) / 8 }

// The index at a position, read one bit at a time.
pub spec fn index_at(packed: [u8], bits: Int, i: Int) -> Int {
  low_bits.number_at(packed, i * bits, bits)
}

pub fn pack(indexes: [u32], bits: IndexBits) -> List<u8> {
  require indexes.size <= u32.max_value()
  proved require every index in indexes { index < 1 << bits }

  claim result.size == (indexes.size * bits + 7) / 8
  claim every i in 0..indexes.size { index_at(result, bits, i) == indexes[i] }

  var packed = List.filled(packed_size(u32(indexes.size), bits), u8(0))
  var pending = u64(0), pending_bits = 0, at = 0
  for i, index in indexes {
    invariant 0 <= pending_bits < 32 and 8 * at + pending_bits == i * bits
    invariant low_bits.is_clean_word(pending, pending_bits)
    invariant has_written(packed, at, pending, indexes, bits, i)

    proof adding_writes_index(packed, at, pending, pending_bits, indexes, bits, i)
    pending |= u64(index) << pending_bits
    pending_bits += bits
    if pending_bits >= 32 {
      spec unflushed = packed
      packed.store_le32(at, u32.wrap(pending))
      proof flushing_keeps_indexes(
        packed,
        unflushed,
        at,
        pending,
        pending_bits,
        indexes,
        bits,
        i + 1,
      )
      pending >>= 32
      pending_bits -= 32
      at += 4
    }
  }

  spec unfinished = packed
  packed[at..].copy_from(pending.le_bytes()[..packed.size - at])
  proof finishing_keeps_indexes(packed, unfinished, at, pending, pending_bits, indexes, bits)
  packed
}

pub fn unpack(packed: [u8], count: u32, bits: IndexBits) -> List<u32> {
  require packed.size == packed_size(count, bits)

  claim result.size == count
  claim every i in 0..count { result[i] == index_at(packed, bits, i) }

  // With a spare word at the end, even the last index can be read by a single load.
  var padded = List.filled(packed.size + 8, u8(0))
  padded[..packed.size].copy_from(packed)
  mask = (u64(1) << bits) - 1
  List.filled_by(count, i => {
    first_bit = i * bits
    proof load_gives_index(padded, packed, bits, i)
    u32.wrap((padded.load_le64(first_bit >> 3) >> (first_bit & 7)) & mask)
  })
}
