// Why the words that `pack` stores and `unpack` loads have each index in its place.

part of packing

// Whether the first `count` indexes are in the bytes before `at`, followed by the pending word.
spec fn has_written(
  packed: [u8],
  at: Int,
  pending: u64,
  indexes: [u32],
  sizes: any Packing,
  count: Int,
) -> Bool {
  0 <= count <= indexes.size == sizes.index_count() and every i in 0..count {
    0 <= sizes.first_bit(i) <= sizes.first_bit(count) - sizes.bits_at(i)
      and low_bits.written_number(packed, at, pending, sizes.first_bit(i), sizes.bits_at(i))
        == indexes[i]
  }
}

proof fn adding_writes_index(
  packed: [u8],
  at: Int,
  pending: u64,
  pending_bits: Int,
  indexes: [u32],
  sizes: any Packing,
  count: Int,
) {
  require has_written(packed, at, pending, indexes, sizes, count)
  require 0 <= at, 0 <= count < indexes.size, indexes[count] < 1 << sizes.bits_at(count)
  require 0 <= pending_bits < 32, 8 * at + pending_bits == sizes.first_bit(count)
  require low_bits.is_clean_word(pending, pending_bits)

  spec bits = sizes.bits_at(count)
  spec added = pending | (u64(indexes[count]) <<% pending_bits)

  claim low_bits.is_clean_word(added, pending_bits + bits)
  claim has_written(packed, at, added, indexes, sizes, count + 1)

  prove added == low_bits.word_with_bits(pending, pending_bits, u64(indexes[count]), bits)
  low_bits.append_keeps_bits(packed, at, pending, pending_bits, u64(indexes[count]), bits)
  prove sizes.first_bit(count + 1) == sizes.first_bit(count) + bits
  prove low_bits.written_number(packed, at, added, sizes.first_bit(count), bits) == indexes[count]
  prove every i in 0..count {
    low_bits.written_number(packed, at, added, sizes.first_bit(i), sizes.bits_at(i)) == indexes[i]
  } by {
    low_bits.matching_bits_give_same_number(
      packed,
      at,
      added,
      packed,
      at,
      pending,
      sizes.first_bit(count),
      sizes.first_bit(i),
      sizes.bits_at(i),
    )
  }
}

proof fn flushing_keeps_indexes(
  packed: [u8],
  before: [u8],
  at: Int,
  pending: u64,
  pending_bits: Int,
  indexes: [u32],
  sizes: any Packing,
  count: Int,
) {
  require has_written(before, at, pending, indexes, sizes, count)
  require 0 <= at, at + 4 <= packed.size, packed.size == before.size
  require 32 <= pending_bits, 8 * at + pending_bits == sizes.first_bit(count)
  require low_bits.is_clean_word(pending, pending_bits)
  require packed[..at] == before[..at], every k in 0..4 { packed[at + k] == byte_of(pending, k) }

  claim low_bits.is_clean_word(pending >> 32, pending_bits - 32)
  claim has_written(packed, at + 4, pending >> 32, indexes, sizes, count)

  low_bits.flush_keeps_bits(packed, before, at, pending, pending_bits, 4)
  prove every i in 0..count {
    low_bits.written_number(packed, at + 4, pending >> 32, sizes.first_bit(i), sizes.bits_at(i))
      == indexes[i]
  } by {
    low_bits.matching_bits_give_same_number(
      packed,
      at + 4,
      pending >> 32,
      before,
      at,
      pending,
      8 * at + 64,
      sizes.first_bit(i),
      sizes.bits_at(i),
    )
  }
}

proof fn finishing_keeps_indexes(
  packed: [u8],
  before: [u8],
  at: Int,
  pending: u64,
  pending_bits: Int,
  indexes: [u32],
  sizes: any Packing,
) {
  require has_written(before, at, pending, indexes, sizes, indexes.size)
  require 0 <= at, packed.size == at + (pending_bits + 7) / 8, packed.size == before.size
  require 0 <= pending_bits < 32, 8 * at + pending_bits == sizes.first_bit(indexes.size)
  require low_bits.is_clean_word(pending, pending_bits)
  require packed[..at] == before[..at]
  require every k in 0..packed.size - at { packed[at + k] == byte_of(pending, k) }

  claim every i in 0..indexes.size { index_at(sizes, packed, i) == indexes[i] }

  rest = pending >> (8 * (packed.size - at))
  low_bits.flush_keeps_bits(packed, before, at, pending, pending_bits, packed.size - at)
  prove every i in 0..indexes.size { index_at(sizes, packed, i) == indexes[i] } by {
    low_bits.matching_bits_give_same_number(
      packed,
      packed.size,
      rest,
      before,
      at,
      pending,
      8 * at + 64,
      sizes.first_bit(i),
      sizes.bits_at(i),
    )
    low_bits.written_number_reads_back(
      packed,
      packed,
      packed.size,
      rest,
      sizes.first_bit(i),
      sizes.bits_at(i),
    )
  }
}

proof fn peek_gives_number(packed: [u8], start: Size, bits: IndexBits) {
  claim low_bits.peek_at(packed, start) & low_bits.low_mask(bits)
    == low_bits.number_at(packed, start, bits)

  low_bits.field_is_number(low_bits.peek_at(packed, start), packed, start, 0, bits)
}
