import ./band { Band }
import ./coder { IndexBits, table_size }

fn coders_of(sizes: [IndexBits]) -> List<Coder> {
  sizes.map(bits => {
    Coder.of(0.0, 1.0, bits, Band.new(table_size(bits), 2)) else panic("the range is valid")
  })
}

test "three indexes of different sizes, worked by hand" {
  part = divide(coders_of([3, 4, 5]), 32)[0]
  expect part.pack([5, 9, 19]) == [0b1_1001_101, 0b1001]
  expect part.unpack([0b1_1001_101, 0b1001]) == [5, 9, 19]
}

test "a part may fill its packets to the last bit" {
  parts = divide(coders_of([29, 3, 32, 30, 3]), 32)
  expect parts.map(part => (part.first, part.packet_size())) == [(0, 32), (2, 32), (3, 32), (4, 29)]
}

type SmallLimit = Int where 32 <= it <= 48

test "each part takes as many of the next channels as fit" (
  sizes: List<IndexBits>,
  limit: SmallLimit,
) {
  room = 8 * (limit - 28)
  var next = 0
  for part in divide(coders_of(sizes), limit) {
    taken = sizes[next..next + part.coders.size]
    expect part.first == next and part.coders.map(each => each.bits) == taken
    expect taken.sum() <= room and part.packet_size() == 28 + taken.sum().ceil_div(8)
    next += taken.size
    if next < sizes.size { expect taken.sum() + sizes[next] > room }
  }

  expect next == sizes.size
}

test "packing agrees with a plain version, and unpacking undoes it" (
  fields: List<(u32, IndexBits)>,
) {
  part = divide(coders_of(fields.map(field => field.1)), Int.max_value()).first() else return
  var plain = List<u8>(), written = 0
  for (number, bits) in fields {
    for bit in 0..bits {
      if written % 8 == 0 { plain.push(0) }
      plain[written / 8] |= u8((number >> bit) & 1) << (written % 8)
      written += 1
    }
  }

  indexes = fields.map(((number, bits)) => u32(Int(number) % (1 << bits)))
  expect part.pack(indexes) == plain and part.unpack(plain) == indexes
}
