// Why the words that `pack` stores and `unpack` loads have each index in its place.

part of packing

// Whether the first `count` indexes are in the bytes before `at`, followed by the pending word.
spec fn has_written(
  packed: [u8],
  at: Int,
  pending: u64,
  indexes: [u32],
  bits: Int,
  count: Int,
) -> Bool {
  count <= indexes.size and every i in 0..count {
    low_bits.written_number(packed, at, pending, i * bits, bits) == indexes[i]
  }
}

proof fn adding_writes_index(
  packed: [u8],
  at: Int,
  pending: u64,
  pending_bits: Int,
  indexes: [u32],
  bits: IndexBits,
  count: Int,
) {
  require 0 <= at, 0 <= count < indexes.size, indexes[count] < 1 << bits
  require 0 <= pending_bits < 32, 8 * at + pending_bits == count * bits
  require low_bits.is_clean_word(pending, pending_bits)
  require has_written(packed, at, pending, indexes, bits, count)

  spec added = pending | (u64(indexes[count]) <<% pending_bits)

  claim low_bits.is_clean_word(added, pending_bits + bits)
  claim has_written(packed, at, added, indexes, bits, count + 1)

  prove added == low_bits.word_with_bits(pending, pending_bits, u64(indexes[count]), bits)
  low_bits.append_keeps_bits(packed, at, pending, pending_bits, u64(indexes[count]), bits)
  prove every i in 0..count {
    low_bits.written_number(packed, at, added, i * bits, bits) == indexes[i]
  } by {
    low_bits.matching_bits_give_same_number(
      packed,
      at,
      added,
      packed,
      at,
      pending,
      count * bits,
      i * bits,
      bits,
    )
  }
}

proof fn flushing_keeps_indexes(
  packed: [u8],
  before: [u8],
  at: Int,
  pending: u64,
  pending_bits: Int,
  indexes: [u32],
  bits: IndexBits,
  count: Int,
) {
  require 0 <= at, at + 4 <= packed.size, packed.size == before.size
  require 32 <= pending_bits, 8 * at + pending_bits == count * bits
  require low_bits.is_clean_word(pending, pending_bits)
  require has_written(before, at, pending, indexes, bits, count)
  require packed[..at] == before[..at], every k in 0..4 { packed[at + k] == byte_of(pending, k) }

  claim low_bits.is_clean_word(pending >> 32, pending_bits - 32)
  claim has_written(packed, at + 4, pending >> 32, indexes, bits, count)

  low_bits.flush_keeps_bits(packed, before, at, pending, pending_bits, 4)
  prove every i in 0..count {
    low_bits.written_number(packed, at + 4, pending >> 32, i * bits, bits) == indexes[i]
  } by {
    low_bits.matching_bits_give_same_number(
      packed,
      at + 4,
      pending >> 32,
      before,
      at,
      pending,
      8 * at + 64,
      i * bits,
      bits,
    )
  }
}

proof fn finishing_keeps_indexes(
  packed: [u8],
  before: [u8],
  at: Int,
  pending: u64,
  pending_bits: Int,
  indexes: [u32],
  bits: IndexBits,
) {
  require 0 <= at, packed.size == at + (pending_bits + 7) / 8, packed.size == before.size
  require 0 <= pending_bits < 32, 8 * at + pending_bits == indexes.size * bits
  require low_bits.is_clean_word(pending, pending_bits)
  require has_written(before, at, pending, indexes, bits, indexes.size)
  require packed[..at] == before[..at]
  require every k in 0..packed.size - at { packed[at + k] == byte_of(pending, k) }

  claim every i in 0..indexes.size { index_at(packed, bits, i) == indexes[i] }

  rest = pending >> (8 * (packed.size - at))
  low_bits.flush_keeps_bits(packed, before, at, pending, pending_bits, packed.size - at)
  prove every i in 0..indexes.size { index_at(packed, bits, i) == indexes[i] } by {
    low_bits.matching_bits_give_same_number(
      packed,
      packed.size,
      rest,
      before,
      at,
      pending,
      8 * at + 64,
      i * bits,
      bits,
    )
    low_bits.written_number_reads_back(packed, packed, packed.size, rest, i * bits, bits)
  }
}

proof fn load_gives_index(padded: [u8], packed: [u8], bits: IndexBits, i: Int) {
  require 0 <= i, i * bits + bits <= 8 * packed.size
  require padded.size == packed.size + 8, padded[..packed.size] == packed

  spec word = padded.load_le64(i * bits / 8) >> (i * bits % 8)

  claim word & low_bits.low_mask(bits) == index_at(packed, bits, i)

  low_bits.shifted_load_matches(padded, i * bits)
  low_bits.field_is_number(word, padded, i * bits, 0, bits)
  low_bits.slice_has_same_number(padded, 0, packed.size, i * bits, bits)
}
