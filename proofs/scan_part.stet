// Why `Part.pack` and `Part.unpack` have each index in its place.

part of scan_part

// Whether the writer has the first `count` indexes, and nothing more.
spec fn has_written(writer: low_bits.Writer, part: Part, indexes: [u32], count: Int) -> Bool {
  0 <= count <= indexes.size == part.coders.size
    and writer.position() == bits_of(part.coders[..count])
    and every i in 0..count { has_index(writer, part, i, indexes[i]) }
}

spec fn has_index(writer: low_bits.Writer, part: Part, i: Int, index: u32) -> Bool {
  require 0 <= i < part.coders.size

  start = bits_of(part.coders[..i])
  0 <= start
    and start + part.coders[i].bits <= writer.position()
    and writer.number_at(start, part.coders[i].bits) == index
}

proof fn putting_adds_index(
  writer: low_bits.Writer,
  earlier: low_bits.Writer,
  part: Part,
  indexes: [u32],
  count: Int,
) {
  require has_written(earlier, part, indexes, count), count < indexes.size
  require writer.extends(earlier), writer.position() == earlier.position() + part.coders[count].bits
  require writer.number_at(earlier.position(), part.coders[count].bits) == indexes[count]

  claim has_written(writer, part, indexes, count + 1)

  prove every i in 0..count { has_index(writer, part, i, indexes[i]) } by {
    low_bits.matching_bits_give_same_number(
      writer.out,
      writer.out.size,
      writer.buffer,
      earlier.out,
      earlier.out.size,
      earlier.buffer,
      earlier.position(),
      bits_of(part.coders[..i]),
      part.coders[i].bits,
    )
  }
}

proof fn padding_keeps_indexes(
  writer: low_bits.Writer,
  earlier: low_bits.Writer,
  part: Part,
  indexes: [u32],
) {
  require has_written(earlier, part, indexes, indexes.size)
  require writer.is_padding_of(earlier), earlier.position() <= 8 * writer.out.size

  claim every i, index in indexes { part.index_at(writer.out, i) == index } by {
    low_bits.matching_bits_give_same_number(
      writer.out,
      writer.out.size,
      writer.buffer,
      earlier.out,
      earlier.out.size,
      earlier.buffer,
      8 * earlier.out.size + 64,
      bits_of(part.coders[..i]),
      part.coders[i].bits,
    )
    low_bits.written_number_reads_back(
      writer.out,
      writer.out,
      writer.out.size,
      writer.buffer,
      bits_of(part.coders[..i]),
      part.coders[i].bits,
    )
  }
}

proof fn peek_gives_number(packed: [u8], start: Size, bits: IndexBits) {
  claim low_bits.peek_at(packed, start) & low_bits.low_mask(bits)
    == low_bits.number_at(packed, start, bits)

  low_bits.field_is_number(low_bits.peek_at(packed, start), packed, start, 0, bits)
}
