fn pack_bit_by_bit(indexes: [u32], bits: Int) -> List<u8> {
  var packed = List<u8>()
  for bit in 0..indexes.size * bits {
    if bit % 8 == 0 { packed.push(0) }
    packed[bit / 8] |= u8((indexes[bit / bits] >> (bit % bits)) & 1) << (bit % 8)
  }

  packed
}

test "three indexes, worked by hand" {
  expect pack([5, 2, 7], 3) == [0b11_010_101, 0b1]
  expect unpack([0b11_010_101, 0b1], 3, 3) == [5, 2, 7]
}

test "packing agrees with a plain version, and unpacking undoes it" (
  numbers: List<u32>,
  bits: IndexBits,
) {
  indexes = numbers.map(number => u32(Int(number) % (1 << bits)))
  expect pack(indexes, bits) == pack_bit_by_bit(indexes, bits)
  expect unpack(pack(indexes, bits), u32(indexes.size), bits) == indexes
}

test "every size of index, ending at every place in a word" {
  for bits in 3..=32 {
    for count in 0..=33 {
      indexes = List.filled_by(count, i => u32(((1 << bits) - 1) / (1 + i % 3)))
      expect pack(indexes, bits) == pack_bit_by_bit(indexes, bits)
      expect unpack(pack(indexes, bits), u32(count), bits) == indexes
    }
  }
}
