// Divides a scan's channels into parts, each of which travels in its own two packets.

must not panic

import cursor/low_bits
import ./coder { Coder, Coders }
import ./packet { scan_overhead }

pub const max_channels = 65_535

// The largest packet that may be sent, in bytes. The least has room for any one channel.
pub type PacketLimit = Int where it >= 32

// A run of channels, which starts at the position `first` in their list.
pub type Part {
  pub readonly first: Size,
  pub readonly coders: List<Coder>,
  // How many bits of readings each of its packets has.
  pub readonly bits: Size,
} where 1 <= coders.size and first + coders.size <= max_channels and bits <= 32 * coders.size
  claim @bits == bits_of(@coders)

pub spec fn bits_of(coders: [Coder]) -> Int { coders.sum(each => each.bits) }

pub Part is Coders {
  spec fn capacity(self) -> Int { @coders.size }

  fn at(self, i: Int) -> read Coder { @coders[i] }
}

// The position after its last channel.
pub fn Part.end(self) -> Size { @first + @coders.size }

pub fn Part.packet_size(self) -> Size { packet_size_for(@bits) }

fn packet_size_for(bits: Size) -> Size { scan_overhead + (bits + 7) / 8 }

// Gives each part in turn as many channels as fit within the limit.
pub fn divide(coders: [Coder], limit: PacketLimit) -> List<Part> {
  require coders.size <= max_channels

  var parts = List<Part>(), first = 0
  while first < coders.size {
    decreases coders.size - first

    part = longest_part(coders, first, limit)
    first = part.end()
    parts.push(part)
  }

  parts
}

fn longest_part(coders: [Coder], first: Size, limit: PacketLimit) -> Part {
  require first < coders.size <= max_channels

  var end = first + 1, bits: Size = coders[first].bits
  while end < coders.size and packet_size_for(bits + coders[end].bits) <= limit {
    bits += coders[end].bits
    end += 1
  }

  Part { first, coders: coders[first..end], bits }
}

// Stores an index for each channel as packing.stet does, but each in its own channel's bits.
pub fn Part.pack(self, indexes: [u32]) -> List<u8> {
  require indexes.size == @coders.size

  var writer = low_bits.Writer.new()
  for i, index in indexes { writer.put(index, @coders[i].bits) }
  writer.align()
  writer.finish()
}

pub fn Part.unpack(self, packed: [u8]) -> List<u32> {
  require packed.size == (@bits + 7) / 8

  var indexes = List.filled(@coders.size, u32(0)), first_bit = 0
  for i, coder in @coders {
    mask = (u64(1) << coder.bits) - 1
    indexes[i] = u32.wrap(low_bits.peek_at(packed, first_bit) & mask)
    first_bit += coder.bits
  }

  indexes
}
