// Divides a scan's channels into parts, each of which travels in its own two packets.

must not panic

import ./coder { Coder, Coders, IndexBits }
import ./packet { scan_overhead }
import ./packing { Packing }

pub const max_channels = 65_535

// The largest packet that may be sent, in bytes. The least has room for any one channel.
pub type PacketLimit = Int where it >= 32

// A run of channels, which starts at the position `first` in their list.
pub type Part {
  pub readonly first: Size,
  pub readonly coders: List<Coder>,
  // How many bits of readings each of its packets has.
  pub readonly bits: Size,
} where 1 <= coders.size and first + coders.size <= max_channels and bits <= 32 * coders.size
  claim @bits == bits_of(@coders)

pub spec fn bits_of(coders: [Coder]) -> Int { coders.sum(each => each.bits) }

pub Part is Coders {
  spec fn capacity(self) -> Int { @coders.size }

  fn at(self, i: Int) -> read Coder { @coders[i] }
}

pub Part is Packing {
  spec fn first_bit(self, i: Int) -> Int {
    require 0 <= i <= @coders.size

    bits_of(@coders[..i])
  }

  fn index_count(self) -> u32 { u32(@coders.size) }

  fn bits_at(self, i: Int) -> IndexBits { @coders[i].bits }

  fn total_bits(self) -> Size { @bits }
}

// The position after its last channel.
pub fn Part.end(self) -> Size { @first + @coders.size }

pub fn Part.packet_size(self) -> Size {
  claim result == 28 + (bits_of(@coders) + 7) / 8

  packet_size_for(@bits)
}

fn packet_size_for(bits: Size) -> Size { scan_overhead + (bits + 7) / 8 }

// Whether each of that many channels is in exactly one part, and the parts are in order.
pub spec fn are_parts_of(parts: [Part], count: Int) -> Bool {
  parts.size <= count and count == channels_before(parts, parts.size) and every i, part in parts {
    part.first == channels_before(parts, i) and part.end() <= count
  }
}

// How many channels come before the part with this number.
pub spec fn channels_before(parts: [Part], number: Int) -> Int {
  require 0 <= number <= parts.size

  if number == 0 { 0 } else { parts[number - 1].end() }
}

// Whether it's a run of these coders that fits within the limit, and has no room for the next.
pub spec fn Part.is_longest(self, coders: [Coder], limit: Int) -> Bool {
  @end() <= coders.size
    and identical(@coders, coders[@first..@end()])
    and @packet_size() <= limit
    and (@end() == coders.size or @bits + coders[@end()].bits > 8 * (limit - 28))
}

// Gives each part in turn as many channels as fit within the limit.
pub fn divide(coders: [Coder], limit: PacketLimit) -> List<Part> {
  require coders.size <= max_channels

  claim are_parts_of(result, coders.size)
  claim every part in result { part.is_longest(coders, limit) }

  var parts = List<Part>(), first = 0
  while first < coders.size {
    decreases coders.size - first

    part = longest_part(coders, first, limit)
    first = part.end()
    parts.push(part)
  }

  parts
}

fn longest_part(coders: [Coder], first: Size, limit: PacketLimit) -> Part {
  require first < coders.size <= max_channels

  claim result.first == first, result.is_longest(coders, limit)

  var end = first + 1, bits: Size = coders[first].bits
  while end < coders.size and packet_size_for(bits + coders[end].bits) <= limit {
    bits += coders[end].bits
    end += 1
  }

  Part { first, coders: coders[first..end], bits }
}
