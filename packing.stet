// Stores a packet's indexes end to end, lowest bit first, and pads the last byte with zeros.

must not panic

part proofs/packing

import cursor/low_bits
import ./coder { IndexBits }

// Says how many indexes a packet has, and how many bits each takes. A batch's are all of one size,
// and a part's go by their channels.
internal trait Packing {
  // Where an index starts, and the one before it ends.
  spec first_bit(self, i: Int) -> Int
    require 0 <= i <= @index_count()

  index_count(self) -> u32 uses nothing

  bits_at(self, i: Int) -> IndexBits uses nothing
    proved require 0 <= i < @index_count()
    claim @first_bit(i) + result == @first_bit(i + 1) <= @first_bit(@index_count())

  total_bits(self) -> Size uses nothing
    claim @first_bit(0) == 0 and @first_bit(@index_count()) == result <= 32 * @index_count()
}

internal fn packed_size(sizes: any Packing) -> Size { (sizes.total_bits() + 7) / 8 }

// The index at a position, read one bit at a time.
internal spec fn index_at(sizes: any Packing, packed: [u8], i: Int) -> Int {
  require 0 <= i < sizes.index_count()

  low_bits.number_at(packed, sizes.first_bit(i), sizes.bits_at(i))
}

// This stores whole words itself, since low_bits.Writer is slower on a long batch.
internal fn pack(sizes: any Packing, indexes: [u32]) -> List<u8> {
  proved require indexes.size == sizes.index_count()
  proved require every i, index in indexes { index < 1 << sizes.bits_at(i) }

  claim result.size == (sizes.first_bit(indexes.size) + 7) / 8
  claim every i in 0..indexes.size { index_at(sizes, result, i) == indexes[i] }

  var packed = List.filled(packed_size(sizes), u8(0))
  var pending = u64(0), pending_bits = 0, at = 0
  for i, index in indexes {
    // The indexes so far are in the bytes before `at`, and then in the low bits of `pending`.
    invariant 0 <= pending_bits < 32 and 8 * at + pending_bits == sizes.first_bit(i)
    invariant low_bits.is_clean_word(pending, pending_bits)
    invariant has_written(packed, at, pending, indexes, sizes, i)

    proof adding_writes_index(packed, at, pending, pending_bits, indexes, sizes, i)
    pending |= u64(index) << pending_bits
    pending_bits += sizes.bits_at(i)
    if pending_bits >= 32 {
      spec unflushed = packed
      packed.store_le32(at, u32.wrap(pending))
      proof flushing_keeps_indexes(
        packed,
        unflushed,
        at,
        pending,
        pending_bits,
        indexes,
        sizes,
        i + 1,
      )
      pending >>= 32
      pending_bits -= 32
      at += 4
    }
  }

  spec unfinished = packed
  packed[at..].copy_from(pending.le_bytes()[..packed.size - at])
  proof finishing_keeps_indexes(packed, unfinished, at, pending, pending_bits, indexes, sizes)
  packed
}

internal fn unpack(sizes: any Packing, packed: [u8]) -> List<u32> {
  proved require packed.size == packed_size(sizes)

  claim result.size == sizes.index_count()
  claim every i, index in result { index == index_at(sizes, packed, i) }

  var indexes = List.filled(sizes.index_count(), u32(0)), start = 0
  for i in 0..indexes.size {
    invariant 0 <= start <= 32 * i and start == sizes.first_bit(i)

    bits = sizes.bits_at(i)
    proof peek_gives_number(packed, start, bits)
    mask = (u64(1) << bits) - 1
    indexes[i] = u32.wrap(low_bits.peek_at(packed, start) & mask)
    start += bits
  }

  indexes
}
