// What the two ends of a link that carries whole scans agree on.

must only panic explicitly

part scan_encoding

import crc
import ./band { Band, Side }
import ./coder { Coder, Coders, IndexBits, table_size }
import ./packet { Header, header_of, is_well_formed, payload_of }
import ./scale { Scale }
import ./scan_part { PacketLimit, Part, are_parts_of, divide, max_channels }
import ./settings { BadScanSetting, Channel, ScanSettings, index_bits }
import ./settings_checksum { checksum_channels }
import ./tuning { Loss, best_band }

// The channels that travel together, and the size in bytes of each of their two packets.
pub data ScanPart { first_position: Size, names: List<Text>, packet_size: Size }

pub type ScanLink {
  // Each channel's name and position, in the list's order.
  internal readonly positions: Map<Text, Size>,
  internal readonly layout: List<Part>,
  internal readonly stream: u32,
  internal readonly settings_checksum: u32,
}
  claim 1 <= @positions.size <= max_channels, are_parts_of(@layout, @positions.size)
  claim every _, position in @positions { position < @positions.size }

spec fn has_own_name(channels: [Channel], position: Int) -> Bool {
  require 0 <= position < channels.size

  name = channels[position].name
  name.size > 0 and every earlier in 0..position { channels[earlier].name != name }
}

spec fn has_budget(channel: Channel) -> Bool { 6 <= channel.bit_budget <= 64 }

// Most ranges beyond these limits work too.
spec fn has_ordinary_range(channel: Channel) -> Bool {
  -1e50 <= channel.low and channel.high <= 1e50 and channel.high - channel.low >= 1e-50
}

// Whether a coder has this channel's range, and the table that its budget and the loss call for.
spec fn is_coded_by(channel: Channel, chosen: Coder, loss: F64) -> Bool {
  identical(chosen.scale.low, channel.low)
    and identical(chosen.scale.high, channel.high)
    and identical(Scale.of(channel.low, channel.high, chosen.band.cells), some(chosen.scale))
    and chosen.bits == channel.bit_budget / 2
    and 0.0 <= loss <= 1.0
    and chosen.band == best_band(table_size(chosen.bits), loss)
}

spec fn are_sound_before(channels: [Channel], end: Int) -> Bool {
  end <= channels.size and every i in 0..end {
    has_own_name(channels, i) and has_budget(channels[i]) and channels[i].low < channels[i].high
  }
}

pub fn ScanLink.new(settings: ScanSettings) -> ScanLink fails BadScanSetting {
  spec channels = settings.channels
  spec has_count = 1 <= channels.size <= 65_535
  spec has_limit = settings.packet_limit >= 32
  spec has_loss = 0.0 <= settings.expected_loss <= 1.0

  // A setting is only blamed if it's at fault, and a channel only if it's the first that is.
  claim if fails :channel_count { not has_count }
  claim if fails :packet_limit { not has_limit }
  claim if fails :expected_loss { not has_loss }
  claim if fails :name(i) { i < channels.size and not has_own_name(channels, i) }
  claim if fails :bit_budget(i) { i < channels.size and not has_budget(channels[i]) }
  claim if fails :range(i) { i < channels.size and not has_ordinary_range(channels[i]) }
  claim if fails :name(i) | :bit_budget(i) | :range(i) { are_sound_before(channels, i) }
  claim if succeeds {
    has_count and has_limit and has_loss and are_sound_before(channels, channels.size)
  }

  claim if succeeds {
    result.stream == settings.stream and result.positions.size == channels.size
  }

  claim if succeeds {
    every i, each in channels { result.positions.get(each.name) == i }
  }

  claim if succeeds {
    every name, i in result.positions { channels[i].name == name }
  }

  // Each part fits within the limit, and wouldn't with one more channel.
  claim if succeeds {
    every part in result.layout { part.packet_size() <= settings.packet_limit }
  }

  claim if succeeds {
    every i in 1..result.layout.size {
      result.layout[i - 1].bits + result.layout[i].coders[0].bits > 8 * (settings.packet_limit - 28)
    }
  }

  claim if succeeds {
    every part in result.layout {
      every i, chosen in part.coders {
        is_coded_by(channels[part.first + i], chosen, settings.expected_loss)
      }
    }
  }

  if not (1 <= settings.channels.size <= max_channels) { fail :channel_count }
  limit = PacketLimit.of(settings.packet_limit) else fail :packet_limit
  loss = Loss.of(settings.expected_loss) else fail :expected_loss

  // The search for a band can take milliseconds, so it's done once for each size of table.
  var bands = Map<IndexBits, Band>()
  var positions = Map<Text, Size>(), coders = List<Coder>()
  for position, channel in settings.channels {
    invariant positions.size == position and coders.size == position
    invariant are_sound_before(channels, position)
    invariant every i in 0..position { positions.get(channels[i].name) == i }
    invariant every name, i in positions { i < position and channels[i].name == name }
    invariant every size, best in bands { best == best_band(table_size(size), loss) }
    invariant every size, best in bands {
      best.size == table_size(size) and best.keeps_to_quarter()
    }

    invariant every i, chosen in coders { is_coded_by(channels[i], chosen, loss) }

    if channel.name.is_empty() or positions.has(channel.name) { fail :name(position) }
    bits = index_bits(channel.bit_budget) else fail :bit_budget(position)
    band = bands.get_or_insert_by(bits, () => best_band(table_size(bits), loss))
    coders.push(Coder.of(channel.low, channel.high, bits, band) else fail :range(position))
    positions[channel.name] = position
  }

  layout = divide(coders, limit)
  settings_checksum = checksum_channels(settings.channels, layout)
  ScanLink { positions, layout, stream: settings.stream, settings_checksum }
}

// Returns the parts that the channels were divided into, in order.
pub fn ScanLink.parts(self) -> List<ScanPart> {
  names = @positions.keys()
  @layout.map(part => ScanPart {
    first_position: part.first,
    names: names[part.first..part.end()],
    packet_size: part.packet_size(),
  })
}

// Returns the number of the part that has the channel at this position.
internal fn ScanLink.part_of(self, position: Size) -> u16 {
  require position < @positions.size

  claim result < @layout.size and @layout[result].first <= position < @layout[result].end()

  u16(@layout.partition_point(part => part.end() <= position))
}

// Whether the bytes are an undamaged packet that has this link's stream and settings, and the
// number and size of one of its parts.
internal spec fn ScanLink.owns(self, bytes: [u8]) -> Bool {
  is_well_formed(bytes)
    and header_of(bytes).stream == @stream
    and header_of(bytes).settings_checksum == @settings_checksum
    and header_of(bytes).part is some(part_number)
    and part_number < @layout.size
    and bytes.size == @layout[part_number].packet_size()
}
