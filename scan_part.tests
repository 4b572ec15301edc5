import ./band { Band }
import ./coder { IndexBits, table_size }

pub fn coders_of(sizes: [IndexBits]) -> List<Coder> {
  sizes.map(bits => {
    Coder.of(0.0, 1.0, bits, Band.new(table_size(bits), 2)) else panic("the range is valid")
  })
}

test "a part may fill its packets to the last bit" {
  parts = divide(coders_of([29, 3, 32, 30, 3]), 32)
  expect parts.map(part => (part.first, part.packet_size())) == [(0, 32), (2, 32), (3, 32), (4, 29)]
}

type SmallLimit = Int where 32 <= it <= 48

test "each part takes as many of the next channels as fit" (
  sizes: List<IndexBits>,
  limit: SmallLimit,
) {
  room = 8 * (limit - 28)
  var next = 0
  for part in divide(coders_of(sizes), limit) {
    taken = sizes[next..next + part.coders.size]
    expect part.first == next and part.coders.map(each => each.bits) == taken
    expect taken.sum() <= room and part.packet_size() == 28 + taken.sum().ceil_div(8)
    next += taken.size
    if next < sizes.size { expect taken.sum() + sizes[next] > room }
  }

  expect next == sizes.size
}
