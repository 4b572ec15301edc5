import ./link { Link }
import ./scan_part { coders_of, divide }
import ./settings { Settings }
import ./tests/support/fixtures { sensor }

fn pack_bit_by_bit(indexes: [u32], bits_of: fn(Int) -> Int) -> List<u8> {
  var packed = List<u8>(), written = 0
  for i, index in indexes {
    for bit in 0..bits_of(i) {
      if written % 8 == 0 { packed.push(0) }
      packed[written / 8] |= u8((index >> bit) & 1) << (written % 8)
      written += 1
    }
  }

  packed
}

// Indexes of one size, as in a batch. Unlike a Link, it may have none.
data Uniform { count: u32, bits: IndexBits }

Uniform is Packing {
  spec fn first_bit(self, i: Int) -> Int { i * @bits }

  fn index_count(self) -> u32 { @count }

  fn bits_at(self, _i: Int) -> IndexBits { @bits }

  fn total_bits(self) -> Size { Int(@count) * @bits }
}

test "three indexes, worked by hand" {
  sizes = Link(Settings { ..sensor, bit_budget: 6, batch_size: 3 })
  expect pack(sizes, [5, 2, 7]) == [0b11_010_101, 0b1]
  expect unpack(sizes, [0b11_010_101, 0b1]) == [5, 2, 7]
}

test "three indexes of different sizes, worked by hand" {
  part = divide(coders_of([3, 4, 5]), 32)[0]
  expect pack(part, [5, 9, 19]) == [0b1_1001_101, 0b1001]
  expect unpack(part, [0b1_1001_101, 0b1001]) == [5, 9, 19]
}

test "packing agrees with a plain version, and unpacking undoes it" (
  numbers: List<u32>,
  bits: IndexBits,
) {
  indexes = numbers.map(number => u32(Int(number) % (1 << bits)))
  sizes = Uniform { count: u32(indexes.size), bits }
  expect pack(sizes, indexes) == pack_bit_by_bit(indexes, _ => bits)
  expect unpack(sizes, pack(sizes, indexes)) == indexes
}

test "indexes of different sizes agree with the plain version too" (
  fields: List<(u32, IndexBits)>,
) {
  part = divide(coders_of(fields.map(field => field.1)), Int.max_value()).first() else return
  indexes = fields.map(((number, bits)) => u32(Int(number) % (1 << bits)))
  plain = pack_bit_by_bit(indexes, i => fields[i].1)
  expect pack(part, indexes) == plain and unpack(part, plain) == indexes
}

test "every size of index, ending at every place in a word" {
  for bits in 3..=32 {
    for count in 0..=33 {
      indexes = List.filled_by(count, i => u32(((1 << bits) - 1) / (1 + i % 3)))
      sizes = Uniform { count: u32(count), bits }
      expect pack(sizes, indexes) == pack_bit_by_bit(indexes, _ => bits)
      expect unpack(sizes, pack(sizes, indexes)) == indexes
    }
  }
}
